# Reviews

Nothing below is still open. The bugs are fixed, and each question has become a fix or one of the limits in README.md.

## 2027-01-09, of 6f99fd9

Places are (x, y) in grains, from the picture's top left. The large dish's picture is 147 by 84, and its pool lies between y = 51 and 74. Each case below starts from a fresh large dish, and was seen in the built page in Chromium.

### What was tried

- In Chromium, in real time: mouse, keys and two fingers; Even it out, Wipe up and Start over twice each; evening with a spill, and with a tool held; nine window sizes from 320 to 1,366 wide; and a slowed processor.
- In the simulation, in both dishes, from the driest paste to the wettest: twelve frenzies of about a minute, each then evened and wiped up; and twelve marbles on one spot, at the wall and in the middle. In the starting mix and drier, also each hand held low in the dish for 25 seconds, and single marbles from wall to wall. A ball was rolled for 30 seconds in six mixes.
- Nothing panicked, no grain was lost, and everything melted. Every marble drowned, and each of the 112 single ones bounced once. No proved rule was seen to fail. No screen reader or other browser was tried.

### Bugs, worst first

**1. A ladle that's moved gently pours itself out.**
- Input: choose Scoop, and put the pointer in the pool at (40, 60). Hold Space, and after a second hold the Up arrow too, without Shift. Or with the mouse, lift a ladleful to (40, 25), and carry it to (80, 25) in 3.6 seconds without stopping.
- Right: it stays level and keeps its paste while it moves. README.md and the page's hint both say to hold it *still* to pour, and README.md offers the plain arrow keys as the way to move gently.
- Seen: it tips while it's moving. By keys it was on its side and pouring by y = 20, with Up still down, and by mouse it arrived empty. "Pour it from a ladle" was ticked both times. So the plain arrow keys can't carry paste. In the simulation, a ladle moved at 8 or 12 grains a second lost everything, and one at 16 still held 168 grains.

**2. A double click on Even it out lets go of a tool that Space is holding.**
- Input: hold Water for a second at (120, 62). Choose Finger, focus the tray, and hold Space with the pointer at (40, 66). Keep Space down, and click Even it out twice, a tenth of a second apart.
- Right: the finger stays in the paste, as it does after one click. The ticket says that any tool that's held stays as it was, and README.md that the button doesn't change "a tool that's held".
- Seen: the finger came out of the paste, and the tray lost the focus. Space, still down, then scrolled the page.

**3. A long stroke that jams still ticks "Make it too runny to jam".**
- Input: hold Water for 1.5 seconds at each of x = 18, 30, 42, 54, 66, 78 and 90, with y = 62. Rest a finger at (18, 62) for two seconds, and make one stroke to (130, 62) in 1.25 seconds.
- Right: no tick. README.md says "It's ticked when the stroke ends, if nothing near the finger turned solid", and that ticket asked for a stroke that leaves the paste liquid.
- Seen: 235 grains were solid as the stroke ended, and that one stroke ticked both "Stir it until it turns solid" and "Make it too runny to jam".

### For the owner to decide

- **Should a gentle hand jam the paste on a slow device?** With the processor slowed six times, to 13 frames a second, a mouse stroke at 12 grains a second made over 230 grains solid, in both of two tries. At 21 and at 61 frames a second it made none, and nor did the arrow keys at 13. Slow motion is deliberate, but this loses the difference between slow and quick, and README.md doesn't say so.
- **Should the line name a spill while Even it out is grayed out?** After a press with 195 wetter grains on the table, it went on reading "From Just right to Runny" over a gray button. README.md allows that, but nothing on the page says to wipe up first.
- **Should Wipe up keep a held tool down too?** One click on it lifts a finger that Space is holding.
- **Should Color reach a spill?** A click on spilled paste at (5, 72) left the paste under the dropper as it was. It stained the pool inside the dish instead, and through the glass, the edge of the spill.
- **Should Water reach up through the dish's bottom?** Held on the table's edge at (70, 81), it made the pool above it Runny in 1.5 seconds. A test asks for that, of Sponge too, but README.md says that they "don't reach through the glass".

## 2027-01-09, a second review, of 98e6db4

It found no new bug. The code hasn't changed since the review above, so those three bugs are still open, and weren't tried again. Places are given as above.

### What was tried

- The released page in Chromium: a pen, a gentle touch, a second finger on the other buttons, and two mouse buttons at once; Back and Reload; a phone that's turned; high contrast and a large font; and 128 window sizes for each dish, with each tool chosen. Nothing scrolled sideways from 320 pixels up.
- With the page's frames stepped by hand: strokes at 30, 60, 144 and 240 frames a second, which slid and jammed as they should; two and a half minutes of play with 120 Start overs, in which the Wasm's memory didn't grow; and a look at each tool's drawing, and at coloring in wet, dry and solid paste.
- In the simulation, mostly in the starting mix and the driest: five minutes at rest, and then strokes and a marble; spills of up to 990 grains, each cleared by one wipe; every tool in a dish that had lost over a quarter of its paste; hands held down on twelve sunken marbles; a marble just after a punch or Start over; circles of 16 sizes and speeds; a ladle lifted at six speeds, and held at six heights; and 84 punches in seven mixes up to Thin, all of which cracked it.
- Nothing panicked, whatever was left alone melted, and no proved rule was seen to fail. No other browser, real phone or screen reader was tried, and nor was a right-click menu that opens while a tool is held.

### For the owner to decide

Each of these was seen in the released page.

- **Should Even it out gray out beside a wet spill that's heaped up to the rim?** With Roll, fling nine handfuls over the left wall, letting go at (28, 12) at 90 grains a second. That spills about 500 grains. Hold Water at (5, 20) for two seconds, and press the button. After five of six presses, five seconds apart, it was lit again within three frames, so the press seems to do nothing. Wet paste does creep in over the rim, but the ticket has it grayed out "just after a press". Wiping up first cures it.
- **Should the gauge show in high contrast?** With forced colors on, as in Windows' contrast themes, its track, its mark and its white bar all vanish, leaving a blank over "Drier" and "Wetter". So does the bar of grains. The words and figures still show.
- **Should See the grains work while Space holds a tool?** Hold Space in the tray, with the key repeating, and click the switch. It turns on, and then turns off again when Space is let go.
- **Should a second finger work the other buttons?** While one finger holds Water, a tap on Punch, See the grains or Start over does nothing. Even it out is made to take such a tap.
- **May the gentlest finger jam a little of the driest paste?** Sponge the large dish to its limit, hold Space at (41, 44), and hold the Down arrow without Shift. Up to 21 grains were solid at once, though the finger did sink. The ticket's sideways stroke at that speed jams none.
- **Should Water stop when the left button comes up, if the right one is down?** It went on pouring until both were up.
