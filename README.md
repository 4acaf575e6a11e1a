# A Tray of Cornstarch

A glass tray of cornstarch paste, seen from the side. It turns solid under a quick hand and melts when you stop. It's a simulation of 3,500 grains (1,680 on an upright phone), drawn on a 2D canvas. It's written in Stet, whose pages are experimental, and has been tried only in Chromium.

    stet run --watch    # serves it at http://127.0.0.1:8080
    stet release        # writes the site to site/dist

## Playing

Choose a tool, and use it with a mouse or a finger. Or Tab to the tray, where Space presses for as long as it's held, and the arrow keys move gently, or quickly with Shift.

| Tool | What to do |
|-|-|
| Finger | Press and drag. Slowly, it sinks. Quickly, it jams a pale patch ahead of it. |
| Punch | Click, and the paste cracks. Keep holding low in the dish, and the fist sinks. |
| Scoop | Press in the paste and lift. Hold still in the air to pour. |
| Roll | Hold to grab a handful, and make circles to keep it firm. Stop, and it droops. A dot shows the pointer when it's away from the palm. |
| Marble | Click to drop one. The tray holds twelve, and then the oldest is taken out. |
| Color | Click to add food coloring. |
| Water | Hold to wet the paste around the pointer, or below it. |
| Sponge | Hold to dry it. |

**See the grains** shows the particles, in their colors unless they're solid, and the chains of force between them. **Wipe up** puts spilled paste back. **Start over** pours a fresh tray of the starting mix, with no marbles or coloring, and leaves the things to try ticked. Nothing is saved between visits.

### Wetter and drier

- Each grain has its own wetness, between a driest and a wettest limit, and takes it wherever it goes. The wetter it is, the more stress it takes to jam. In the driest paste a gentle finger still sinks. In the wettest no finger jams it, no punch cracks it, and a marble may sink with no bounce.
- Water and Sponge work only while they're held. They push nothing. They reach 11 grains to each side, most strongly at the pointer, and from the air all the way down to the pool or to a spill. They don't reach through the glass. Twenty seconds of sweeping takes the large dish to either end of the gauge.
- Water spreads between touching grains, from wetter to drier: slowly at rest, and much sooner when stirred. Only Water, Sponge and Start over change the total.
- Wetter paste is darker and glossier, and drier paste is duller. The gauge marks the mean of all the grains, spilled or not, and their range. It names the mean Dry, Thick, Just right, Thin or Runny, each of which has a fifth of the gauge.
- The gauge's white bar is that range. When its ends have different words, a line under the gauge names them, as in "From Dry to Runny", and a screen reader gets it too. The line moves nothing as it comes and goes.
- **Even it out**, under the gauge, brings all the paste that isn't counted as spilled to its own average wetness at once, even if it's in a ladle or in the air. It changes nothing else: not the spilled paste, the coloring, the marbles, a tool that's held or the things to try. It's grayed out while that paste is even. A spill that's wetter or drier still shows in the bar and the line, and can be evened out once it's wiped up.
- Water is counted in whole millionths of the gauge, and evening out keeps the total exactly. So when it doesn't divide, grains all through the dish get one millionth more than the rest. A difference that small counts as even, and has no bar or line, even if it falls right between two words.
- "Make it too runny to jam" takes a quick finger stroke, at least ten grains long, through paste that's Thin or Runny. It's ticked when the stroke ends, if nothing near the finger turned solid. "Rescue it with the sponge" takes the gauge from Runny back to Just right. Start over is no rescue, and forgets that it was Runny.

## The rules that it keeps

**The number of grains never changes.**
- Proved: no tool, button or passing of time adds or removes a grain. In every frame, each grain is counted once: as spilled if the dish isn't under it, however hard it is, and otherwise as solid or liquid by its hardness. The close-up is given that many grains to draw. A wipe leaves no grain to the left or right of the dish. Start over leaves no hand or marble, and every grain still, liquid and unloaded.
- Only tested: telling whether the dish is under a grain, that none goes through the glass, that all come back into the picture after rough play, how high a wipe or Start over puts the grains, that they then stay in the dish, and that the page's figures and bar show the counts.
- A wipe isn't promised to be the last. It doesn't catch a drop that's still flying over the dish, and a spill of half the small dish can splash a few grains out again as it lands.

**A patch hardens only from the stress that it's under.**
- Proved: in each tick, a grain's new hardness depends only on its old hardness, its stress and its wetness. It rises only if that stress is over the grain's jamming threshold. Twice the threshold always hardens it until it's fully hard, or in drier paste, twice the starting mix's does. Pressing or lifting a tool, or wiping up, changes no hardness and no load.
- Proved: from the same hardness and under the same stress, a wetter grain never ends up harder than a drier one, and its threshold is never lower. A grain at the wettest limit never hardens at all.
- Proved: a grain's stress is always worked out from the present loads on it and on the grains that it's bonded to, and from nothing else. If they bear no load, it has no stress and softens, whatever its speed, its hardness or its past. That means exactly no load, as on a lone drop: in the pool there's always a little.
- Only tested: that this formula is the shear, against a plain model; which grains are bonded; and how pushing turns into load. So it's tests that show that a slow finger jams nothing and a quick one does, and that the driest paste jams sooner. In the small dish, 20 grains a second is right at the starting mix's limit, and sometimes jams a few dozen.

**It always softens once the stress is gone.**
- Proved: at any wetness, a hard grain softens in every tick that its stress isn't over its threshold, and 100 such ticks in a row (five sixths of a simulated second) leave it wholly liquid.
- Only tested: that the page keeps the ticks coming, and that the loads, and so the stress, die away when the paste is left alone. That's tried on spinning crumbs, and after five-second frenzies in both dishes, which have to melt within eight seconds, even in the driest paste. There, marbles or a ladle that press on the bottom may keep a film under them hard while they do. The proofs cover just two pieces of it, for loads up to a billion: the share of its load that a bond keeps in each step is under one, and it keeps no more than that while its grains are measured as neither parting nor closing. Measuring them, and joining those pieces, is only tested.

**Only Water, Sponge and Start over change the total of water.**
- Proved: the total stays exactly the same through every other command, and through any time in which neither tool is held. Water never lowers it, Sponge never raises it, and each stops when it's let go. A wipe changes no grain's wetness, and Start over puts every grain back to the starting mix. The limits are part of a wetness's type, so no grain can pass one.
- Proved: as it spreads, water passes between two grains only from the wetter to the drier, and never so far that they change places. A grain with no bond keeps its own. Adding or taking water moves no grain, and changes none on the other side of the glass.
- Proved: the gauge is given the mean of all the grains, rounded down, and the driest and the wettest of them.
- Only tested: that the tools and the spreading do anything at all, how far they reach and how quickly, which side of the glass a grain is on, that the page passes on a letting go, and the gauge's words and marks.

**After Even it out, all the paste in the dish is equally wet, and nothing else has changed.**
- Proved: afterward, no two grains that aren't spilled differ by more than a millionth of the gauge. Each spilled grain keeps its wetness and the total stays the same, so the rest are at their own average. No grain's place, speed, hardness, load or color changes, and nor does a marble, the hand, the jug or the sponge.
- Proved: the page is told that there's nothing to even out exactly when the paste is that even. If nothing is spilled, the gauge then has no line to show.
- Only tested: that the button passes on a press and is grayed out when it should be, that the page keeps a held tool down, that a press ticks nothing, the line's words, that it shifts nothing, and that the evened paste looks and jams alike. At every wetness, the odd millionth changes a grain's jamming threshold by a fortieth at most. For about one average in 30,000, it makes some grains one faint shade darker under See the grains.
- Tabbing from the tray to the button lets go of a tool that Space was holding, as tabbing away always does.

**A marble bounces once, and then drowns.**
- Proved: the rule that throws a marble back up does so at most once, only when there's solid paste beside it, never at a crawl, and never while it's drowned. The tray never holds more than twelve.
- Only tested, in both dishes: telling that a marble is drowned, that a marble which falls freely into a full, calm pool of the starting mix or the driest does bounce, and that all twelve drown, even when they're dropped on one spot.
- Only solid paste throws a marble. So the bounce isn't promised in wetter paste, or to a marble whose fall is broken by another marble or by the hand. It may land too gently to jam the paste, and then it just sinks. Marbles can also cut each other's bounces short, or knock each other up again, which isn't counted as a bounce.

The rest is only tested: cracking and healing, the ladle, the ball, the coloring, the things to try, the pointer, the keys and what's drawn. Drawing is checked by the colors at chosen places, so the shapes of the gloves, the jug and the sponge, the dotted line to the pointer, a wet grain's glint, the bubbles and the kitchen aren't checked. It isn't proved that the simulation is stable, or that it never panics: indexes and conversions that the compiler can't prove are checked at run time.

    stet prove --thorough && stet test --thorough    # the proofs and tests, with over 50 different frenzies
    slow/frenzies.sh                                 # 800 more, for after a change to the physics

## How it works

Neighboring grains share a bond that remembers its load. In liquid the load leaks away at once, and in jammed paste it stays. More load means more stress and so more hardness, which is why a patch spreads. Water changes only how much stress it takes, and passes along the same bonds. Two things are helped along: a crack is steered through solid paste, breaking the bonds that it crosses, and a marble that solid paste has stopped is thrown back up, once. A taut bond also brakes its grains' circling a little, or a fast-spinning crumb would keep itself hard.

| In site/src | What it has |
|-|-|
| physics/ | The grains and their forces. The rules are in paste.stet, hardness.stet, spreading.stet and evening.stet. |
| play/ | The hand, the jug and sponge, the marbles, the commands and the counts. |
| picture/ | Turning grains into an outline, pixels and cracks. |
| engine.stet | Those three folders, as Wasm. None of them has vars or views. |
| canvas/ | The drawing. |
| The rest | The page's state and views. |

The page uses Stet's look and icons. It leaves out widgets/toasts, since a notice could cover the tray and a tick in the list says as much, widgets/tooltips, since each tool's hint has to show on a touch screen too, widgets/shortcuts, since it runs a command for each press and these keys are held, and widgets/range_slider, since the gauge's range is only read, and never set.
