// What's beside the picture.
import icons { Icon }
import ./controls
import ./stage

pub view GrainCount() {
  live census = stage.census

  <section class="count">
    <h2>"{@census.total().with_commas()} grains, always"</h2>
    <div class="bar" aria-hidden="true">
      <span class="liquid" style.flex-grow="{@census.liquid}"></span>
      <span class="solid" style.flex-grow="{@census.solid}"></span>
      <span class="spilled" style.flex-grow="{@census.spilled}"></span>
    </div>
    <dl>
      <div class="liquid"><dt>"Liquid"</dt><dd>{@census.liquid.with_commas()}</dd></div>
      <div class="solid"><dt>"Solid"</dt><dd>{@census.solid.with_commas()}</dd></div>
      <div class="spilled"><dt>"Spilled"</dt><dd>{@census.spilled.with_commas()}</dd></div>
    </dl>
    <div class="chores">
      <button disabled={@census.spilled == 0} on.click={controls.send(:wipe_up)}>
        <Icon name={icons.brush_cleaning}/>
        "Wipe up"
      </button>
      <button on.click={controls.send(:start_over)}>
        <Icon name={icons.rotate_ccw}/>"Start over"
      </button>
    </div>
  </section>
}
