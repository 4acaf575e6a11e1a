// A tray of cornstarch paste to poke, punch, scoop and roll.
import site
import ./toolbar { Toolbar }
import ./buttons { Main, Switch }
import ./controls
import ./panel
import ./stage { Stage }

const config = site.Config { base: "./", wasm: ["site/src/engine"] }

view Page() {
  <Main class="dark">
    <header>
      <h1>"A Tray of Cornstarch"</h1>
      <p>"Solid under a quick hand. Liquid the moment you stop."</p>
      <Switch
        label="See the grains"
        is_on={controls.shows_grains}
        on.flip={controls.switch_view()}
      />
    </header>
    <div class="play"><Stage/><Toolbar/></div>
    <aside><panel.MixGauge/><panel.GrainCount/><panel.ThingsToTry/></aside>
    <panel.Explanation/>
  </Main>
}
