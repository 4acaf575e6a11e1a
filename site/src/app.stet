import browser
import site
import ./canvas/scene { Easel }
import ./engine
import ./physics/dish { Dish }

const config = site.Config { base: "./", wasm: ["site/src/engine"] }

fn animate(canvas: HTMLCanvasElement) {
  easel = Easel.of(canvas) else return
  var running = engine.start(Dish.large)
  loop {
    _ = await Window.next_frame()
    engine.advance(edit running, 2)
    easel.draw(engine.frame(running), Dish.large)
  }
}

view Page() {
  <main class="dark">
    <h1>"A Tray of Cornstarch"</h1>
    <canvas role="img" aria-label="The tray" on.mount={await animate(element)}></canvas>
  </main>
}
