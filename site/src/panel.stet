// What's beside the picture.
import icons { Icon }
import ./buttons { Button }
import ./controls
import ./physics/wetness { Wetness, driest, wettest }
import ./play/feats { Feat }
import ./stage

fn percent_along(wetness: Wetness) -> F64 { 100.0 * F64(wetness - driest) / F64(wettest - driest) }

pub view MixGauge() {
  live word = stage.gauge.reading().word
  live mean = percent_along(stage.gauge.mean)

  <section class="mix">
    <h2>"The mix " <strong role="status">{@word}</strong></h2>
    <div
      class="gauge"
      role="meter"
      aria-label="Wetness"
      aria-valuenow="{@mean.round()}"
      aria-valuetext={@word}
    >
      <span
        class="range"
        style.left="{percent_along(stage.gauge.driest)}%"
        style.right="{100.0 - percent_along(stage.gauge.wettest)}%"
      ></span>
      <span class="mean" style.left="{@mean}%"></span>
    </div>
    <div class="ends" aria-hidden="true"><span>"Drier"</span><span>"Wetter"</span></div>
    <p class="range-words" aria-live="polite">{stage.gauge.range_in_words() else ""}</p>
    // A click leaves the focus where it is, since this is about to be grayed out.
    <Button disabled={stage.is_even} takes_focus={false} on.press={controls.send(:even_out)}>
      <Icon name={icons.blend}/>"Even it out"
    </Button>
  </section>
}

pub view GrainCount() {
  live census = stage.census

  <section class="count">
    <h2>"{@census.total().with_commas()} grains, always"</h2>
    <div class="bar" aria-hidden="true">
      <span class="liquid" style.flex-grow="{@census.liquid}"></span>
      <span class="solid" style.flex-grow="{@census.solid}"></span>
      <span class="spilled" style.flex-grow="{@census.spilled}"></span>
    </div>
    <dl>
      <div class="liquid"><dt>"Liquid"</dt><dd>{@census.liquid.with_commas()}</dd></div>
      <div class="solid"><dt>"Solid"</dt><dd>{@census.solid.with_commas()}</dd></div>
      <div class="spilled"><dt>"Spilled"</dt><dd>{@census.spilled.with_commas()}</dd></div>
    </dl>
    <div class="chores">
      <Button disabled={@census.spilled == 0} on.press={controls.send(:wipe_up)}>
        <Icon name={icons.brush_cleaning}/>
        "Wipe up"
      </Button>
      <Button on.press={controls.start_over()}>
        <Icon name={icons.rotate_ccw}/>"Start over"
      </Button>
    </div>
  </section>
}

// Choosing one of these picks up the tool for it.
pub view ThingsToTry() {
  <section class="feats">
    <h2>
      "Things to try " <small role="status">"{stage.feats_done.size} of {Feat.all.size}"</small>
    </h2>
    <ul>
      for feat in Feat.all {
        is_done = stage.feats_done.has(feat)
        <li>
          <Button class.done={is_done} on.press={controls.choose(feat.tool)}>
            <Icon name={if is_done { icons.circle_check } else { icons.circle }}/>
            {feat.invitation}
          </Button>
          if is_done { <span class="sr-only">"Done"</span> }
        </li>
      }
    </ul>
  </section>
}

pub view Explanation() {
  <section class="why">
    <h2>"Why does it do that?"</h2>
    <p>
      "Push gently, and the grains of starch slide by on a film of water. "
      "Push hard, and they touch, lock together and push back. "
      "More water keeps them further apart, so it takes a harder push to lock them."
    </p>
  </section>
}
