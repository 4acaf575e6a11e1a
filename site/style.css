@import "stet/look";

@palette { color: #5ccc99; gray: cool }

:root {
  --radius: 12px;
  --font-heading: ui-rounded, "Hiragino Maru Gothic ProN", Quicksand, "Trebuchet MS", var(--font-sans);
  --night: #121830;
  --panel: #1d2647;
  --line: #34416f;
  --mist: #aab6d8;
  --mint: #6fe0ad;
  --chalk: #f7f4e6;
  --rubber: #ffcb3d;
}

body { background: var(--night); color: var(--chalk) }

main {
  display: grid;
  gap: 0.9rem 1.5rem;
  align-content: center;
  max-width: 100rem;
  min-height: 100dvh;
  margin-inline: auto;
  padding: 1rem 1.5rem;
  background: none;
}

header { display: flex; flex-wrap: wrap; align-items: baseline; gap: 0 1rem; grid-column: 1 / -1 }
h1 { margin: 0; color: var(--mint); font-size: 1.75rem }
header p { margin: 0; color: var(--mist) }
header .switch { margin-inline-start: auto; margin-block: 0.3rem }

.play { display: grid; gap: 0.75rem; align-content: start; justify-items: center; min-width: 0 }

/* The stage is as wide as it can be while the tools under it still fit in the window. */
.stage { position: relative; width: min(100%, max(16rem, 100dvh - 12rem) * var(--shape)) }

canvas {
  display: block;
  width: 100%;
  aspect-ratio: var(--shape);
  border-radius: 1rem;
  box-shadow: 0 0 0 1px var(--line), 0 1rem 2.5rem rgb(0 0 0 / 0.35);
  cursor: none;
  touch-action: none;
  user-select: none;
  -webkit-user-select: none;
}

/* The keys are explained only to someone who's using them. */
#keys { position: absolute; inset: 0.6rem 0.6rem auto; margin: 0; text-align: center; pointer-events: none }
canvas:not(:focus-visible) + #keys { display: none }

button { border: 1px solid var(--line); background: var(--panel); color: var(--chalk) }
button:hover:enabled { border-color: var(--mist) }

.tools { container-type: inline-size; display: flex; justify-content: center; gap: 0.5rem; width: 100% }
.tools button { flex: 0 1 8rem; min-width: 0; height: 3rem; font-size: 1rem }
.tools svg { flex: none; width: 1.35rem; height: 1.35rem }
.tools [aria-pressed="true"] { border-color: var(--rubber); background: var(--rubber); color: var(--night) }

@container (max-width: 56rem) {
  .tools button { flex-direction: column; gap: 0.1rem; padding: 0; font-size: 0.8rem }
}

.hint { margin: 0; color: var(--mist); font-size: 1rem; text-align: center }

aside { display: grid; grid-template-columns: repeat(auto-fit, minmax(16rem, 1fr)); gap: 0.75rem; align-content: start }
aside section, .why { display: grid; gap: 0.6rem; align-content: start; padding: 0.9rem 1rem; border-radius: 1rem; background: var(--panel) }
h2 { display: flex; justify-content: space-between; align-items: baseline; margin: 0; font-size: 1.05rem }

.liquid { --swatch: var(--mint) }
.solid { --swatch: var(--chalk) }
.spilled { --swatch: #ff8a6b }

.bar { display: flex; height: 0.6rem; overflow: hidden; border-radius: 1rem }
.bar span { background: var(--swatch) }

.count dl { display: grid; grid-template-columns: repeat(3, 1fr); gap: 0; margin: 0 }
.count dl div { display: block }
.count dt { color: var(--mist); font-size: 0.8rem }
.count dd { margin: 0; color: var(--swatch); font-size: 1.3rem; font-weight: 600; font-variant-numeric: tabular-nums }

aside .mix { gap: 0.4rem }
.mix strong { color: var(--rubber) }
.mix .ends { display: flex; justify-content: space-between; color: var(--mist); font-size: 0.8rem; line-height: 1 }
.mix button { min-height: 2.75rem }

/* This keeps its room while it's empty, so that nothing shifts. */
.range-words { height: 1lh; margin: 0; font-size: 0.85rem; line-height: 1; text-align: center; white-space: nowrap }

/* The track has a band for each of the gauge's five words. */
.gauge {
  position: relative;
  height: 0.8rem;
  margin-block: 0.2rem;
  border-radius: 0.2rem;
  background: linear-gradient(to right, #8fb7a3 20%, #76c29e 0 40%, #5ccc99 0 60%, #45a883 0 80%, #2f846c 0);
}

.gauge span { position: absolute }
.gauge .range { inset-block: 0.25rem; border-radius: 1rem; background: var(--chalk) }
.gauge .mean { inset-block: -0.25rem; width: 0.3rem; translate: -50%; border-radius: 1rem; background: var(--rubber); box-shadow: 0 0 0 1px var(--night) }

.chores { display: grid; grid-template-columns: 1fr 1fr; gap: 0.5rem }

.feats small { color: var(--mist); font-size: 0.85rem; font-weight: 400 }
.feats ul { display: grid; margin: 0 -0.5rem; padding: 0; list-style: none }
.feats li { margin: 0 }
.feats button { justify-content: start; width: 100%; padding-inline: 0.5rem; border-color: transparent; box-shadow: none; font-weight: 400 }
.feats svg { color: var(--mist) }
.feats .done, .feats .done svg { color: var(--mint) }

.why p { margin: 0; color: var(--mist) }

@media (min-width: 62rem) {
  main { grid-template-columns: minmax(34rem, calc((100dvh - 12rem) * 1.75)) 17.5rem; justify-content: center }
  aside { grid-row: span 2 }
  .why { align-self: start }
}

@media (max-width: 44rem) {
  main { align-content: start; padding: 0.75rem }
  h1 { font-size: 1.4rem }
  .tools { gap: 0.3rem }
  .hint { min-height: 2lh; font-size: 0.9rem }
}

@media (max-width: 32rem) {
  .tools { display: grid; grid-template-columns: repeat(4, 1fr) }
}

/* On a phone that's held sideways, the tools go beside the picture. */
@media (max-height: 30rem) and (orientation: landscape) {
  main { gap: 0.4rem; padding: 0.4rem 0.75rem }
  h1 { font-size: 1.2rem }
  header p { display: none }
  .play { grid-template-columns: 1fr 9rem; gap: 0.4rem 0.75rem }
  .stage { width: min(100%, (100dvh - 5rem) * var(--shape)) }
  .tools { display: grid; grid-template-columns: 1fr 1fr }
  .tools button { height: auto }
  .hint { grid-column: 1 / -1; font-size: 0.9rem }
}
