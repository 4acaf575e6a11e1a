// A tray of cornstarch paste to poke, punch, scoop and roll.
import site
import ./toolbar { Toolbar }
import ./controls
import ./panel
import ./stage { Stage }

const config = site.Config { base: "./", wasm: ["site/src/engine"] }

view Page() {
  <main class="dark">
    <header>
      <h1>"A Tray of Cornstarch"</h1>
      <p>"Solid under a quick hand. Liquid the moment you stop."</p>
      <div class="switches">
        <label>
          <input
            type="checkbox"
            role="switch"
            checked={controls.shows_grains}
            on.change={controls.show_grains(checked)}
          />
          "See the grains"
        </label>
      </div>
    </header>
    <div class="play"><Stage/><Toolbar/></div>
    <aside><panel.MixGauge/><panel.GrainCount/><panel.ThingsToTry/></aside>
    <panel.Explanation/>
  </main>
}
