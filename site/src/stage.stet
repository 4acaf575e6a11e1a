// The canvas, and the loop that keeps it moving.
import browser
import ./canvas/scene { Easel }
import ./controls
import ./engine
import ./pacing { Pacer }
import ./physics/dish { scene_height }
import ./physics/paste { grain_count }
import ./physics/wetness { starting_mix }
import ./play/census { Census }
import ./play/feats { Feat }
import ./play/gauge { Gauge }

pub var census = Census { liquid: grain_count(controls.dish) }
pub var gauge = Gauge { driest: starting_mix, mean: starting_mix, wettest: starting_mix }
pub var is_even = true
pub var feats_done = Set<Feat>()

fn animate(canvas: HTMLCanvasElement) {
  easel = Easel.of(canvas, controls.dish) else return
  var running = engine.start(controls.dish), pacer = Pacer()
  var last_frame = await Window.next_frame()
  loop {
    now = await Window.next_frame()
    ticks = pacer.ticks_for(now - last_frame)
    last_frame = now
    controls.follow_arrows(ticks)

    // The arrow keys move the pointer by ticks, so they're in slow motion already.
    slowdown = if controls.is_dragging() { pacer.slowdown } else { 1.0 }
    engine.advance(edit running, controls.take_commands(), ticks, controls.pointer, slowdown)
    frame = engine.frame(running, controls.shows_grains)
    easel.draw(frame, controls.tool, controls.pointer)
    @census = frame.census
    @gauge = frame.gauge
    @is_even = frame.is_even
    for feat in frame.feats { @feats_done.add(feat) }
  }
}

pub view Stage() {
  <div class="stage" style.--shape="{controls.dish.scene_width() / scene_height}">
    <canvas
      role="application"
      tabindex="0"
      aria-label="The tray of paste"
      aria-describedby="keys"
      on.mount={await animate(element)}
      on.pointerdown={controls.pointer_down(event)}
      on.pointermove={controls.pointer_move(event)}
      on.pointerup={controls.pointer_up(event)}
      on.pointercancel={controls.pointer_up(event)}
      on.keydown={controls.key_down(event)}
      on.keyup={controls.key_up(event)}
      on.blur={controls.forget_keys()}
    ></canvas>
    <p id="keys">"Space presses. The arrow keys move gently, or quickly with Shift."</p>
  </div>
}
