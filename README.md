# A Tray of Cornstarch

A glass tray of cornstarch paste, seen from the side. It turns solid under a quick hand and melts when you stop. It's a simulation of 3,500 grains (1,680 on an upright phone), drawn on a 2D canvas. It's written in Stet, whose pages are experimental, and has been tried only in Chromium.

    stet run --watch    # serves it at http://127.0.0.1:8080
    stet release        # writes the site to site/dist

## Playing

Choose a tool, and use it with a mouse or a finger.

| Tool | What to do |
|-|-|
| Finger | Press and drag. Slowly, it sinks. Quickly, it jams a pale patch ahead of it. |
| Punch | Click, and the paste cracks. Keep holding low in the dish, and the fist sinks. |
| Scoop | Press in the paste and lift. Hold still in the air to pour. |
| Roll | Hold to grab a handful, and make circles to keep it firm. Stop, and it droops. |
| Marble | Click to drop one. The tray holds twelve, and then the oldest is taken out. |
| Color | Click to add food coloring. |

**See the grains** shows the particles, and the chains of force between them. **Wipe up** puts spilled paste back. **Start over** does too, and takes out the marbles and the coloring. Nothing is saved between visits.

## The rules that it keeps

**The number of grains never changes.**
- Proved: no tool, button or passing of time adds or removes a grain. The liquid, solid and spilled counts always add up to the number that was poured.
- Only tested: that every grain comes back into the picture after rough play, that each is counted under the right heading, and that the page shows those counts.

**A patch hardens only from the stress that it's under.**
- Proved: in each tick, a grain's new hardness depends only on its old hardness and its measured stress. It rises only if that stress is over the jamming threshold, and twice the threshold always hardens it until it's fully hard. No tool or button sets hardness directly.
- Only tested: measuring the stress, which is the shear on a grain and its neighbors. So it's tests that show that a slow finger jams nothing and a quick one does.

**It always softens once the stress is gone.**
- Proved: a hard grain softens in every tick that its stress isn't over the threshold, and 100 such ticks in a row (five sixths of a simulated second) leave it wholly liquid.
- Only tested: that the stress itself dies away when the paste is left alone.

The rest is only tested: cracking and healing, the ladle, the ball, the marbles, the things to try, the pointer and what's drawn. It isn't proved that the simulation is stable, or that it never panics.

## How it works

Neighboring grains share a bond that remembers its load. In liquid the load leaks away at once, and in jammed paste it stays. More load means more stress and so more hardness, which is why a patch spreads. Two things are helped along: a crack is steered through solid paste, breaking the bonds that it crosses, and a marble that solid paste has stopped is thrown back up, once.

| In site/src | What it has |
|-|-|
| physics/ | The grains and their forces. The rules are in paste.stet and hardness.stet. |
| play/ | The hand, the marbles, the commands and the counts. |
| picture/ | Turning grains into an outline, pixels and cracks. |
| engine.stet | Those three folders, as Wasm. None of them has vars or views. |
| canvas/ | The drawing. |
| The rest | The page's state and views. |

The page uses Stet's look and icons. It leaves out widgets/toasts, since a notice could cover the tray and a tick in the list says as much, and widgets/tooltips, since each tool's hint has to show on a touch screen too.
