# A Tray of Cornstarch

A glass tray of cornstarch paste, seen from the side. It turns solid under a quick hand and melts when you stop. It's a simulation of 3,500 grains (1,680 on an upright phone), drawn on a 2D canvas. It's written in Stet, whose pages are experimental, and has been tried only in Chromium.

    stet run --watch    # serves it at http://127.0.0.1:8080
    stet release        # writes the site to site/dist

## Playing

Choose a tool, and use it with a mouse or a finger. Or Tab to the tray, where Space presses for as long as it's held, and the arrow keys move gently, or quickly with Shift.

| Tool | What to do |
|-|-|
| Finger | Press and drag. Slowly, it sinks. Quickly, it jams a pale patch ahead of it. |
| Punch | Click, and the paste cracks. Keep holding low in the dish, and the fist sinks. |
| Scoop | Press in the paste and lift. Hold still in the air to pour, though your hand may tremble by half a grain each way. It stays level while the pointer travels at 5 grains a second or more. |
| Roll | Hold to grab a handful, and make circles to keep it firm. Stop, and it droops. A dot shows the pointer when it's away from the palm. |
| Marble | Click to drop one. The tray holds twelve, and then the oldest is taken out. |
| Color | Click to add food coloring to the pool or a spill, from in it or above it. A drop never goes through the glass, and over bare table it colors nothing. |
| Water | Hold to wet the paste around the pointer, or below it. |
| Sponge | Hold to dry it. |

**See the grains** shows the particles, in their colors unless they're solid, and the chains of force between them. **Wipe up** puts spilled paste back. **Start over** pours a fresh tray of the starting mix, with no marbles or coloring, and leaves the things to try ticked. Nothing is saved between visits.

While a tool is held, a click or a second finger's tap still works any control, once. Even it out, Wipe up and See the grains leave the tool held, even when they're grayed out. Start over, choosing another tool and tabbing away end the hold.

Under 30 frames a second the paste goes into slow motion, but a stroke is still gentle or quick by the clock. The hand trails a gentle stroke, and a dot shows the pointer until it catches up. Letting go lifts it wherever it has got to.

### Wetter and drier

- Each grain has its own wetness, between a driest and a wettest limit, and takes it wherever it goes. The wetter it is, the more stress it takes to jam. In the driest paste a gentle finger still sinks. In the wettest no finger jams it, no punch cracks it, and a marble may sink with no bounce.
- Water and Sponge work only while they're held. They push nothing. They reach 11 grains to each side, most strongly at the pointer, and from the air all the way down to the pool or to a spill. The dish's side walls stop them. Twenty seconds of sweeping takes the large dish to either end of the gauge.
- Water spreads between touching grains, from wetter to drier: slowly at rest, and much sooner when stirred. Only Water, Sponge and Start over change the total.
- Wetter paste is darker and glossier, and drier paste is duller. The gauge marks the mean of all the grains, spilled or not, and their range. It names the mean Dry, Thick, Just right, Thin or Runny, each of which has a fifth of the gauge.
- The gauge's white bar is that range. When its ends have different words, a line under the gauge names them, as in "From Dry to Runny", and a screen reader gets it too. The line moves nothing as it comes and goes.
- **Even it out**, under the gauge, brings all the paste that isn't counted as spilled to its own average wetness at once, even if it's in a ladle or in the air. It changes nothing else: not the spilled paste, the coloring, the marbles, a tool that's held or the things to try. It's grayed out while that paste is even. A spill can be evened out once it's wiped up.
- Water is counted in whole millionths of the gauge, and evening out keeps the total exactly. So when it doesn't divide, grains all through the dish get one millionth more than the rest. A difference that small counts as even, and has no bar or line, even if it falls right between two words.
- "Make it too runny to jam" takes a quick finger stroke, at least ten grains long, through paste that's Thin or Runny. A stroke lasts until the finger lifts, or slows for a tenth of a second, however long it is. It's ticked then, if nothing near the finger turned solid anywhere along it. "Rescue it with the sponge" takes the gauge from Runny back to Just right. Start over is no rescue, and forgets that it was Runny.

### Limits

- Gentle and quick strokes are told apart from 10 frames a second up. Below that it isn't promised.
- A spill that's wetter or drier keeps the range line up, and one that's heaped to the rim may light Even it out again. Wipe up first.
- Water and Sponge reach the pool from under the dish. Only the side walls stop them.
- The gentlest finger may jam a few grains of the driest paste.
- High contrast may hide the two bars, though not their words.
- A tool may stay down until every mouse button is up.

## The rules that it keeps

The simulation moves in *ticks*, 120 to a simulated second. Grains that touch share a *bond*, and the push or pull on it is its *load*. A grain's *stress* is how much those loads shear it, and its *threshold* is the most stress that it can bear and still flow.

The proofs are about the simulation, and three gaps apply to all of them:
- The page around it is only tested: that presses, releases and time reach the simulation, and that the picture, the figures and the buttons show its answers.
- Which grains count as spilled, and which are bonded, is only tested.
- It isn't proved that the simulation is stable, or that it never panics.

**The number of grains never changes.**
- Proved: no tool, button or passing of time adds or removes a grain. Every frame counts each grain once, as spilled, solid or liquid, and gives See the grains that many to draw.
- Proved: gathering up a spill leaves no grain to the left or right of the dish. Start over leaves no hand or marble, and every grain still, liquid and unloaded.
- Only tested: that no grain goes through the glass, that all come back into the picture after rough play, that Wipe up does gather the spill, and that the grains land and stay in the dish after it or Start over.
- A wipe may need repeating. It misses a drop that's still flying over the dish, and a very big spill can splash a few grains out again as it lands.

**A patch hardens only from the stress that it's under.**
- Proved: a grain gets harder only while its stress is over its threshold. Its new hardness depends on nothing but its old hardness, its stress and its wetness. Pressing or lifting a tool, or wiping up, changes no hardness and no load by itself.
- Proved: a stress of twice its threshold hardens a grain until it's fully hard. For paste that's drier than the starting mix, read twice the starting mix's threshold.
- Proved: more water never lowers a grain's threshold, and never leaves it harder under the same stress. At the wettest limit it never hardens at all.
- Proved: a grain's stress comes only from the present loads on it and on the grains that it's bonded to. With no load at all, as on a lone drop, it has no stress and softens, however fast it's moving.
- Only tested: how pushing turns into load, and that the formula for stress really measures shear. So it's tests that show that a slow finger jams nothing, that a quick one does, and that the driest paste jams sooner.
- In the small dish, a stroke at 20 grains a second is right at the starting mix's limit, and sometimes jams a few dozen.

**It always softens once the stress is gone.**
- Proved: at any wetness, a hard grain softens in every tick that its stress isn't over its threshold. After 100 such ticks in a row, which is under a simulated second, it's wholly liquid.
- Only tested: that the stress does go when the paste is left alone. That's tried on spinning crumbs, and after five-second frenzies with the tools, which have to melt within eight seconds in both dishes, even in the driest paste. The proofs about a bond's load leaking away cover only pieces of this.
- In the driest paste, marbles or a ladle may keep a film under them hard while they press on it.

**Only Water, Sponge and Start over change the total of water.**
- Proved: nothing else changes the total at all. Water never lowers it, Sponge never raises it, and each stops when it's let go. No grain passes the driest or the wettest limit. A wipe changes no grain's wetness, and Start over puts every grain back to the starting mix.
- Proved: spreading never makes a grain wetter than the wettest one was, or drier than the driest, and a grain with no bond keeps its own water. The amount that's to pass between two grains runs from the wetter to the drier, and is never more than evens them out.
- Proved: adding or taking water moves no grain, and doesn't reach through the dish's side walls.
- Proved: the gauge is given the mean of all the grains, and the driest and the wettest of them.
- Only tested: that the tools and the spreading do anything at all, how far and how quickly they work, which side of a wall a grain is on, and the gauge's words.

**After Even it out, all the paste in the dish is equally wet, and nothing else has changed.**
- Proved: every grain that isn't spilled ends up at the average of those grains, to within a millionth of the gauge. Spilled grains keep their wetness, and the total stays the same.
- Proved: no grain's place, speed, hardness, load or color changes, and nor does a marble, the hand, the jug or the sponge.
- Proved: the page is told to gray out the button exactly when the paste is that even. If nothing is spilled, the gauge then has no line to show.
- Only tested: that a press ticks nothing to try, the line's words, that the line shifts nothing, and that evened paste looks and jams alike. The odd millionth changes a threshold by a fortieth at most, and very rarely makes some grains a faint shade darker under See the grains.

**Coloring stays on its own side of the glass, and changes nothing but the look.**
- Proved: a drop colors only grains on the dropper's side, which is in the dish, to its left or to its right. It changes nothing else about any grain, and moves no hand or marble. Only a drop or Start over ever changes a grain's color.
- Only tested: which side a place is on, that a drop colors the paste that it falls on, and that it colors nothing over bare table.

**A marble bounces once, and then drowns.**
- Proved: the paste throws a marble back up at most once, only when there's solid paste beside it, and never while it's drowned. A throw sends it upward at 15 grains a second or more. The tray never holds more than twelve.
- Only tested, in both dishes: that a marble does bounce when it falls freely into a full, calm pool of the starting mix or the driest, telling that it has drowned, and that all twelve drown, even when they're dropped on one spot.
- A marble may just sink in wetter paste, or if another marble or the hand breaks its fall. Marbles can also cut each other's bounces short, or knock each other up again, which isn't counted as a bounce.

The rest is only tested: cracking and healing, the ladle, the ball, the things to try, strokes on a slow device, and the controls while a tool is held. Drawing is checked by the colors at chosen places, so the shapes of the gloves, the jug and the sponge, the dotted line to the pointer, a wet grain's glint, the bubbles and the kitchen aren't checked. REVIEWS.md has what past reviews tried and found.

    stet prove --thorough && stet test --thorough    # the proofs and tests, with over 50 different frenzies
    slow/frenzies.sh                                 # 800 more, for after a change to the physics

## How it works

Neighboring grains share a bond that remembers its load. In liquid the load leaks away at once, and in jammed paste it stays. More load means more stress and so more hardness, which is why a patch spreads. Water changes only how much stress it takes, and passes along the same bonds. Two things are helped along: a crack is steered through solid paste, breaking the bonds that it crosses, and a marble that solid paste has stopped is thrown back up, once. A taut bond also brakes its grains' circling a little, or a fast-spinning crumb would keep itself hard.

| In site/src | What it has |
|-|-|
| physics/ | The grains and their forces. The rules are in paste.stet, hardness.stet, spreading.stet and evening.stet. |
| play/ | The hand, the jug and sponge, the marbles, the commands and the counts. |
| picture/ | Turning grains into an outline, pixels and cracks. |
| engine.stet | Those three folders, as Wasm. None of them has vars or views. |
| canvas/ | The drawing. |
| The rest | The page's state and views. |

The page uses Stet's look and icons. It leaves out widgets/toasts, since a notice could cover the tray and a tick in the list says as much, widgets/tooltips, since each tool's hint has to show on a touch screen too, widgets/shortcuts, since it runs a command for each press and these keys are held, and widgets/range_slider, since the gauge's range is only read, and never set.
