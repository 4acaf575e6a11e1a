# A Tray of Cornstarch

This is a web page for playing with cornstarch paste, which turns solid under a quick hand and melts when you stop. It shows a glass dish from the side, and simulates each grain of the paste on a 2D canvas. It's written in Stet, whose pages are experimental, and has been tried only in Chromium.

## Try it

Run this in the project's folder, and open http://127.0.0.1:8080 in a wide window.

    stet run --watch

Click **Punch**, and then click just above the middle of the green paste. A fist comes down, and the paste under it turns pale and cracks. The Solid figure jumps from 0 to over a thousand, and "Crack it like plaster" is ticked. A second or two later the patch has melted, and Solid is back at 0. There are 3,500 grains throughout.

To put the page on a host, run `stet release`, which writes the site to site/dist.

## The three main rules

These come from SPEC.md. Here and below, *proved* means that the compiler has shown it for every input, and *only tested* means that it has been tried on examples. Each rule's limits are given with it.

The proofs are about the simulation, and three gaps apply to all of them:
- It's only tested that presses, releases and time reach the simulation, and that the picture, the figures and the buttons show its answers.
- It's only tested which grains touch, which count as spilled, and which side of the glass a place is on.
- It isn't proved that the simulation is stable, or that it never panics.

The simulation moves in *ticks*, 120 to a simulated second. Grains that touch share a *bond*, and the push or pull on it is its *load*. A grain's *stress* is how much those loads shear it, and its *threshold* is the most stress that it can bear and still flow. Distances are in grains' widths.

### The number of grains never changes

The large dish has 3,500 grains. An upright window that's under 700 pixels wide gets the small dish, which has 1,680. The dish is chosen once, as the page opens.

- Proved: No tool, button or passing of time adds or removes a grain. Every frame counts each grain once, as spilled, solid or liquid, and gives See the grains that many to draw.
- Only tested: No grain goes through the glass, and all of them come back into the picture after rough play.

### A patch hardens only from the stress that it's under

- Proved: A grain gets harder only while its stress is over its threshold. Its new hardness depends on nothing but its old hardness, its stress and its wetness. Pressing or lifting a tool, or wiping up, changes no hardness and no load by itself.
- Proved: A stress of twice its threshold hardens a grain until it's fully hard. For paste that's drier than the starting mix, read twice the starting mix's threshold.
- Proved: A grain's stress comes only from the present loads on it and on the grains that it's bonded to. With no load at all, as on a lone drop, it has no stress and softens, however fast it's moving.
- Only tested: Pushing turns into load, and the formula for stress really measures shear. So it's tests that show that a slow finger jams nothing, and that a quick one does.
- Limit: In the small dish, a stroke at 20 grains a second is right at the edge of what the starting mix can bear, and sometimes jams a few dozen grains.

### It always softens once the stress is gone

- Proved: At any wetness, a hard grain softens in every tick that its stress isn't over its threshold. After 100 such ticks in a row, which is under a simulated second, it's wholly liquid.
- Only tested: The stress does go when the paste is left alone. That's tried on spinning crumbs, and after five-second frenzies with the tools, which have to melt within eight seconds in both dishes, even in the driest paste. The proofs about a bond's load leaking away cover only pieces of this.
- Limit: In the driest paste, marbles or a ladle may keep a film under them hard while they press on it.

## Playing

Choose a tool, and use it with a mouse or a finger. Or Tab to the tray, where Space presses for as long as it's held, and the arrow keys move gently, or quickly with Shift. Those keys do nothing with Ctrl, Alt or Meta, and the arrows don't move a tool that a mouse or a finger is holding.

| Tool | What to do |
|-|-|
| Finger | Press and drag. Slowly, it sinks. Quickly, it jams a pale patch ahead of it. |
| Punch | Click, and the paste cracks. Keep holding low in the dish, and the fist sinks. |
| Scoop | Press in the paste and lift. Hold still in the air to pour, though your hand may tremble by half a grain each way. The ladle stays level while the pointer travels at 5 grains a second or more. |
| Roll | Hold to grab a handful, and make circles to keep it firm. Stop, and it droops. A dot shows the pointer when it's away from the palm. |
| Marble | Click to drop one. |
| Color | Click to add a drop of food coloring. |
| Water | Hold to wet the paste around the pointer, or below it. |
| Sponge | Hold to dry it. |

**See the grains** shows the particles, in their colors unless they're solid, and the chains of force between them. Nothing is saved between visits.

**While a tool is held,** a click or a second finger's tap works any control, once. Start over, choosing another tool and tabbing away end the hold. The other controls leave the tool held, even when they're grayed out. With a mouse, a tool may stay down until every button is up.

**On a slow device,** under 30 frames a second, the paste goes into slow motion. A stroke is gentle or quick by the clock, though that isn't promised below 10 frames a second. The hand lags behind a gentle stroke, and a dot shows the pointer until it catches up. Letting go lifts it wherever it has got to.

**The things to try** are ticked as you do them, and two need explaining.
- "Make it too runny to jam" takes a quick finger stroke, at least ten grains long, through paste that's Thin or Runny. A stroke lasts until the finger lifts, or slows for a tenth of a second, however long it is. It's ticked then, if nothing near the finger turned solid anywhere along it.
- "Rescue it with the sponge" takes the gauge from Runny back to Just right. Start over is no rescue, and forgets that it was Runny.

All that's in this section is only tested, as is the healing of cracks. Drawing is checked by the colors at chosen places. So nothing checks the shapes of the gloves, the jug and the sponge, the dotted line to the pointer, a wet grain's glint, the bubbles or the kitchen.

## The other rules

### Wipe up puts a spill back, and Start over pours a fresh tray

Start over takes out the marbles and the coloring. It keeps the chosen tool, See the grains and the ticks on the things to try.

- Proved: Gathering up a spill leaves no grain to the left or right of the dish, and changes no grain's wetness.
- Proved: Start over leaves no hand or marble, and every grain still, liquid, unloaded and at the starting mix.
- Only tested: Wipe up does gather the spill, and the grains land and stay in the dish after either button.
- Limit: A wipe may need repeating. It misses a drop that's still flying over the dish, and a very big spill can splash a few grains out again as it lands.

### Wetter paste is harder to jam

Each grain has its own wetness, and takes it wherever it goes.

- Proved: More water never lowers a grain's threshold, and never leaves it harder under the same stress. The wettest grain never hardens at all.
- Only tested: The driest paste jams sooner, though a gentle finger sinks in it. In the wettest, no finger jams it and no punch cracks it. Wetter paste is darker and glossier, and drier paste is duller.
- Limit: Even the gentlest finger may jam a few grains of the driest paste.

### Only Water, Sponge and Start over change the total of water

- Proved: Nothing else changes the total at all. Water never lowers it, Sponge never raises it, and each works only while it's held. No grain passes the driest or the wettest limit.
- Proved: Adding or taking water moves no grain, and doesn't reach through the dish's side walls.
- Proved: Water that spreads between grains never makes one wetter than the wettest was, or drier than the driest, and a grain with no bond keeps its own. The amount that's to pass between two grains runs from the wetter to the drier, and is never more than evens them out.
- Only tested: Water and Sponge reach 11 grains to each side, most strongly at the pointer, and from the air all the way down to the pool or to a spill. Twenty seconds of sweeping takes the large dish to either end of the gauge. Water does spread between touching grains, slowly at rest and much sooner when they're stirred.
- Limit: The dish's bottom doesn't stop Water or Sponge, so they reach the pool from under it.

### The gauge shows the mean and the range of the wetness

- Proved: The gauge is given the mean of all the grains, spilled or not, and the driest and the wettest of them.
- Only tested: It marks the mean, and names it Dry, Thick, Just right, Thin or Runny, each of which has a fifth of the gauge. Its white bar is the range. When the bar's ends have different words, a line under the gauge names them, as in "From Dry to Runny", and a screen reader gets it too. The line moves nothing as it comes and goes.
- Limit: High contrast may hide the gauge and the bar of grains, though not their words.

### Even it out makes all the paste in the dish equally wet

The button is under the gauge. It works at once on all the paste that isn't spilled, even if that's in a ladle or in the air.

Water is counted in whole millionths of the gauge. So when the total doesn't divide, grains all through the dish get one millionth more than the rest. A difference that small counts as even, and has no bar or line, even if it falls right between two words.

- Proved: Every grain that isn't spilled ends up at the average of those grains, to within that millionth. Spilled grains keep their wetness, and the total stays exactly the same.
- Proved: No grain's place, speed, hardness, load or color changes, and nor does a marble, the hand, the jug or the sponge.
- Proved: The page is told to gray out the button exactly when that paste is even. If nothing is spilled, the gauge then has no line to show.
- Only tested: A press ticks nothing to try, and evened paste looks and jams alike. The odd millionth changes a threshold by a fortieth at most.
- Limit: That millionth very rarely makes some grains a faint shade darker under See the grains.
- Limit: A spill that's wetter or drier keeps the gauge's line up, and one that's heaped to the rim may light the button again. Wipe it up first, and it's evened out with the rest.

### Coloring stays on its own side of the glass, and changes nothing but the look

- Proved: A drop colors only grains on the dropper's side, which is in the dish, to its left or to its right. It changes nothing else about any grain, and moves no hand or marble. Only a drop or Start over ever changes a grain's color.
- Only tested: A drop colors the pool or the spill that it's in or above, and over bare table it colors nothing. Each drop is the next color, even after one that missed, and a fresh tray's first is pink.

### A marble bounces once, and then drowns

- Proved: The paste throws a marble back up at most once, only when there's solid paste beside it, and never while it's drowned. A throw sends it upward at 15 grains a second or more. The tray never holds more than twelve.
- Only tested: A thirteenth marble takes the place of the oldest. In both dishes, a marble does bounce when it falls freely into a full, calm pool of the starting mix or the driest. The tray can tell that one has drowned, and all twelve drown, even when they're dropped on one spot.
- Limit: A marble may just sink in wetter paste, or if another marble or the hand breaks its fall. Marbles can also cut each other's bounces short, or knock each other up again, which isn't counted as a bounce.

## Working on it

The first command runs the proofs and the tests, which take about ten minutes and include over 50 different frenzies. The second runs 800 more frenzies, and is for after a change to the physics.

    stet prove --thorough && stet test --thorough
    slow/frenzies.sh

A bond remembers its load. In liquid the load leaks away at once, and in jammed paste it stays. More load means more stress and so more hardness, which is why a patch spreads. Water changes only how much stress it takes, and passes along the same bonds. Two things are helped along: a crack is steered through solid paste, breaking the bonds that it crosses, and a marble that solid paste has stopped is thrown back up. A taut bond also brakes its grains' circling a little, or a fast-spinning crumb would keep itself hard.

| In site/src | What it has |
|-|-|
| physics/ | It has the grains and their forces. Their rules are in paste.stet, hardness.stet, stress.stet, spreading.stet and evening.stet. dish.stet says how to ask which side of the glass a place is on. |
| play/ | It has the tools and the counts. tray.stet has the commands and their rules. hand.stet moves a hand, with pursuit.stet to follow the pointer, and ladle.stet and palm.stet for what only those two do. |
| picture/ | It turns grains into an outline, pixels and cracks. |
| engine.stet | It runs those three folders as Wasm. None of them has vars or views. |
| canvas/ | It does the drawing. |
| buttons.stet | With buttons.css, it keeps a tool held through a click. Make any new control a `Button` or a `Switch` from here. |
| The rest | These are the page's state and views. |

Most of a file's tests are in the .tests file of the same name. Subjects that span several files have their own, which are keyboard.tests and slow_device.tests, and in play/, frenzies.tests, coloring.tests and evening_out.tests. The page's tests share helpers.tests. The simulation's share play/helpers.tests, and get made-up pastes from physics/paste.tests.

The page uses Stet's look and icons, and leaves out four of its widgets:
- It has no widgets/toasts, since a notice could cover the tray, and a tick in the list says as much.
- It has no widgets/tooltips, since each tool's hint has to show on a touch screen too.
- It has no widgets/shortcuts, since that runs a command for each press, and these keys are held.
- It has no widgets/range_slider, since the gauge's range is only read, and never set.
