// The row of tools under the picture, and a line on how to use the one that's chosen.
import icons { Icon }
import ./buttons { Button }
import ./controls
import ./play/tray { Tool }

table label(tool: Tool) -> Str {
  :finger  => "Finger"
  :fist    => "Punch"
  :marble  => "Marble"
  :ladle   => "Scoop"
  :palm    => "Roll"
  :dropper => "Color"
  :jug     => "Water"
  :sponge  => "Sponge"
}

table icon(tool: Tool) -> icons.Drawing {
  :finger  => icons.pointer
  :fist    => icons.hand_fist
  :marble  => icons.circle_dot
  :ladle   => icons.soup
  :palm    => icons.hand
  :dropper => icons.pipette
  :jug     => icons.droplets
  :sponge  => icons.droplet_off
}

table hint(tool: Tool) -> Str {
  :finger  => "Press and drag. Go slowly to sink in, or quickly to turn the paste solid."
  :fist    => "Click to punch. Keep holding, low in the dish, and your fist sinks."
  :marble  => "Click to drop a marble. It gets one bounce."
  :ladle   => "Press in the paste and lift. Hold the ladle still in the air to pour."
  :palm    => "Hold to grab a handful, and keep making small circles. Then stop, and watch."
  :dropper => "Click to add a drop of food coloring, and then stir it in."
  :jug     => "Hold to pour water in. Wetter paste is harder to jam."
  :sponge  => "Hold to soak water up. Drier paste jams at a lighter touch."
}

pub view Toolbar() {
  <div class="tools" role="group" aria-label="Tools">
    for tool in Tool.all {
      <Button aria-pressed={tool == controls.tool} on.press={controls.choose(tool)}>
        <Icon name={icon(tool)}/>
        {label(tool)}
      </Button>
    }
  </div>
  <p class="hint" aria-live="polite">{hint(controls.tool)}</p>
}
