@import "stet/look";

@palette { color: #5ccc99; gray: cool }

:root {
  --radius: 12px;
  --font-heading: ui-rounded, "Hiragino Maru Gothic ProN", Quicksand, "Trebuchet MS", var(--font-sans);
  --night: #121830;
  --panel: #1d2647;
  --line: #34416f;
  --mist: #aab6d8;
  --mint: #6fe0ad;
  --chalk: #f7f4e6;
  --rubber: #ffcb3d;
}

body { background: var(--night); color: var(--chalk) }

main {
  display: grid;
  gap: 0.9rem 1.5rem;
  align-content: center;
  max-width: 100rem;
  min-height: 100dvh;
  margin-inline: auto;
  padding: 1rem 1.5rem;
  background: none;
}

header { display: flex; flex-wrap: wrap; align-items: baseline; gap: 0 1rem; grid-column: 1 / -1 }
h1 { margin: 0; color: var(--mint); font-size: 1.75rem }
header p { margin: 0; color: var(--mist) }

.play { display: grid; gap: 0.75rem; align-content: start; justify-items: center; min-width: 0 }

/* The stage is as wide as it can be while the tools under it still fit in the window. */
.stage { position: relative; width: min(100%, max(16rem, 100dvh - 13.5rem) * var(--shape)) }

canvas {
  display: block;
  width: 100%;
  aspect-ratio: var(--shape);
  border-radius: 1rem;
  box-shadow: 0 0 0 1px var(--line), 0 1rem 2.5rem rgb(0 0 0 / 0.35);
  cursor: none;
  touch-action: none;
  user-select: none;
  -webkit-user-select: none;
}

button { border: 1px solid var(--line); background: var(--panel); color: var(--chalk) }
button:hover:enabled { border-color: var(--mist) }

.tools { display: flex; justify-content: center; gap: 0.5rem; width: 100% }
.tools button { flex: 0 1 8rem; min-width: 0; height: 3rem; font-size: 1rem }
.tools svg { flex: none; width: 1.35rem; height: 1.35rem }
.tools [aria-pressed="true"] { border-color: var(--rubber); background: var(--rubber); color: var(--night) }

.hint { margin: 0; color: var(--mist); font-size: 1rem; text-align: center }
