@import "stet/look";

@palette { color: #ffc93c; gray: warm }

:root {
  --font-heading: "Iowan Old Style", "Palatino Linotype", Palatino, Georgia, serif;
  --radius: 12px;
  --honey: #ffc93c;
  --cream: #fff4d9;
  --faint: #cbc5a5;
  --panel: #1f3024;
  --line: #3b5040;
}

body {
  background: #132018 radial-gradient(ellipse at 35% 0%, #29432d, #132018 75%) fixed;
  color: var(--cream);
}

/* The swarm is as large as the window allows, and the map's column is sized to match. */
main {
  --stage: min(100dvh - 88px, (100vw - 56px) * 0.61);
  display: grid;
  grid-template-columns: var(--stage) calc(var(--stage) * 0.62);
  grid-template-rows: 64px auto;
  column-gap: 16px;
  place-content: center;
  min-height: 100dvh;
  padding-bottom: 16px;
  background: none;
  color: var(--cream);
}

main > header {
  grid-column: 1 / -1;
  display: flex;
  align-items: center;
  gap: 12px;
}

h1 {
  margin: 0 auto 0 0;
  color: var(--honey);
  font-size: clamp(1.15rem, 2.4vw, 1.9rem);
}

.stage { position: relative }

/* Canvases of the same size, one above another. */
.layers {
  display: grid;
  overflow: hidden;
  border-radius: 20px;
}

.layers > canvas {
  grid-area: 1 / 1;
  width: 100%;
  height: auto;
}

aside {
  display: flex;
  flex-direction: column;
  gap: 10px;
  min-width: 0;
}

.tally, .readout {
  margin: 0;
  padding: 12px 16px;
  border: 1px solid var(--line);
  border-radius: 16px;
  background: var(--panel);
}

.tally h2 { margin: 0 0 6px; font-size: 1.05rem }
.tally ul { display: grid; grid-template-columns: auto 1fr 2ch; gap: 3px 10px; margin: 0; padding: 0 }
.tally li { display: grid; grid-column: 1 / -1; grid-template-columns: subgrid; align-items: center; margin: 0 }
.tally b { font-variant-numeric: tabular-nums; text-align: right }

.bar { height: 12px; overflow: hidden; border-radius: 6px; background: #0d1610 }
.bar > div { height: 100%; border-radius: 6px; transition: width 0.25s }

.readout { display: grid; grid-template-columns: 1fr 1fr; gap: 4px 12px }
.readout dt { color: var(--faint); font-size: 0.8rem; font-weight: 400 }
.readout dd { margin: 0; font-size: 1.05rem; font-weight: 600; font-variant-numeric: tabular-nums }

#floor { outline: none; cursor: crosshair; touch-action: none; user-select: none; -webkit-user-select: none }

.waggle { display: none; min-height: 64px; font-size: 1.1rem; touch-action: none; user-select: none; -webkit-user-select: none }
@media (any-pointer: coarse) { .waggle { display: block } }

/* A card that lies over the foot of the swarm. */
.note {
  position: absolute;
  inset: auto 16px 16px;
  display: flex;
  flex-wrap: wrap;
  align-items: center;
  justify-content: space-between;
  gap: 12px 20px;
  padding: 16px 20px;
  border: 1px solid var(--line);
  border-radius: 16px;
  background: #16241bf2;
  box-shadow: 0 8px 30px #0008;
}

.note > div:first-child { flex: 1 1 16rem }
.note h2 { margin: 0; color: var(--honey); font: 700 1.5rem var(--font-heading) }
.note h2 small { margin-right: 4px; color: var(--faint); font: 600 0.85rem var(--font-sans) }
.note p { margin: 4px 0 0; font-size: 1rem }
.note button { min-height: 44px; padding-inline: 22px; font-size: 1rem }
.choices { display: flex; flex-wrap: wrap; gap: 8px }

/* Words that float over the swarm let the pointer through. */
.chip, .coach {
  position: absolute;
  margin: 0;
  padding: 5px 14px;
  border-radius: 18px;
  background: #16241be6;
  color: var(--cream);
  font-size: 1rem;
  font-weight: 600;
  pointer-events: none;
  user-select: none;
}

.chip { top: 12px; display: flex; align-items: center; gap: 6px; font-variant-numeric: tabular-nums }
.chip.left { left: 12px }
.chip.right { right: 12px }
.flair svg { width: 22px; height: 22px; color: #56684f; stroke-width: 2.5 }
.flair svg.lit { color: var(--honey) }
.coach { bottom: 10px; left: 50%; width: max-content; max-width: 96%; translate: -50%; text-align: center }

/* The cluster melts away as the swarm takes off. */
.gone { opacity: 0; transition: opacity 2.2s ease-in }

.note.outcome {
  inset: 50% auto auto 50%;
  flex-direction: column;
  flex-wrap: nowrap;
  width: min(30rem, 100% - 24px);
  padding: 24px 20px;
  translate: -50% -50%;
  text-align: center;
}

.outcome dl { display: flex; gap: 8px; justify-content: space-evenly; width: 100%; margin: 4px 0 }
.outcome dt { color: var(--faint); font-size: 0.8rem; font-weight: 400 }
.outcome dd { margin: 0; font-size: 1.25rem; font-weight: 700 }

.stars { display: flex; gap: 0.1em }
.stars svg { width: 1em; height: 1em; color: #56684f; fill: currentColor }
.stars svg.earned { color: var(--honey) }
.outcome .stars { font-size: 2.4rem }

.note .best { color: var(--faint); font-size: 0.9rem }

.days { display: flex; gap: 6px }

.days button {
  display: grid;
  justify-items: center;
  width: 46px;
  padding: 3px 0 6px;
  border: 1px solid var(--line);
  border-radius: 10px;
  background: var(--panel);
  font-weight: 700;
  text-align: center;
}

.days button:hover { border-color: var(--faint) }
.days button[aria-current="true"] { border-color: var(--honey); color: var(--honey) }
.days .stars { font-size: 10px }
