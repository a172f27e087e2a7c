@import "stet/look";

@palette { color: #ffc93c; gray: warm }

:root {
  --font-heading: "Iowan Old Style", "Palatino Linotype", Palatino, Georgia, serif;
  --radius: 12px;
  --honey: #ffc93c;
  --cream: #fff4d9;
  --faint: #cbc5a5;
  --panel: #1f3024;
  --line: #3b5040;
}

body {
  background: #132018 radial-gradient(ellipse at 35% 0%, #29432d, #132018 75%) fixed;
  color: var(--cream);
}

/* The swarm is as large as the window allows, and the map's column is sized to match. */
main {
  --stage: min(100dvh - 88px, (100vw - 56px) * 0.61);
  display: grid;
  grid-template-columns: var(--stage) calc(var(--stage) * 0.62);
  grid-template-rows: 64px auto;
  column-gap: 16px;
  place-content: center;
  min-height: 100dvh;
  padding-bottom: 16px;
  background: none;
  color: var(--cream);
}

main > header {
  grid-column: 1 / -1;
  display: flex;
  align-items: center;
  gap: 12px;
}

h1 {
  margin: 0 auto 0 0;
  color: var(--honey);
  font-size: clamp(1.15rem, 2.4vw, 1.9rem);
}

.stage { position: relative }

/* Canvases of the same size, one above another. */
.layers {
  display: grid;
  overflow: hidden;
  border-radius: 20px;
}

.layers > canvas {
  grid-area: 1 / 1;
  width: 100%;
  height: auto;
}

aside {
  display: flex;
  flex-direction: column;
  gap: 10px;
  min-width: 0;
}

/* In a short window, the map gives way to what's below it. */
.map { align-self: center; width: min(100%, var(--stage) - var(--below-map, 215px)) }
aside:has(.tally li:nth-child(3)) { --below-map: 265px }

.tally, .readout {
  margin: 0;
  padding: 12px 16px;
  border: 1px solid var(--line);
  border-radius: 16px;
  background: var(--panel);
}

.tally h2 { margin: 0 0 6px; font-size: 1.05rem }
.tally ul { display: grid; grid-template-columns: auto 1fr 2ch; gap: 3px 10px; margin: 0; padding: 0 }
.tally li { display: grid; grid-column: 1 / -1; grid-template-columns: subgrid; align-items: center; margin: 0 }
.tally b { font-variant-numeric: tabular-nums; text-align: right }

.bar { height: 12px; overflow: hidden; border-radius: 6px; background: #0d1610 }
.bar > div { height: 100%; border-radius: 6px; transition: width 0.25s }

.readout { display: grid; grid-template-columns: 1fr 1fr; gap: 4px 12px }
.readout dt { color: var(--faint); font-size: 0.8rem; font-weight: 400 }
.readout dd { margin: 0; font-size: 1.05rem; font-weight: 600; font-variant-numeric: tabular-nums; white-space: nowrap }

#floor { outline: none; cursor: crosshair; touch-action: none; user-select: none; -webkit-user-select: none }

.waggle { display: none; min-height: 64px; font-size: 1.1rem; touch-action: none; user-select: none; -webkit-user-select: none }
@media (any-pointer: coarse) { .waggle { display: block } }

/* A card that lies over the foot of the swarm. */
.note {
  position: absolute;
  inset: auto 16px 16px;
  display: flex;
  flex-wrap: wrap;
  align-items: center;
  justify-content: space-between;
  gap: 12px 20px;
  padding: 16px 20px;
  border: 1px solid var(--line);
  border-radius: 16px;
  background: #16241bf2;
  box-shadow: 0 8px 30px #0008;
}

.note > div:first-child { flex: 1 1 16rem }
.note h2 { margin: 0; color: var(--honey); font: 700 1.5rem var(--font-heading) }
.note h2 small { margin-right: 4px; color: var(--faint); font: 600 0.85rem var(--font-sans) }
.note p { margin: 4px 0 0; font-size: 1rem }
.note button { min-height: 44px; padding-inline: 22px; font-size: 1rem }
.choices { display: flex; flex-wrap: wrap; gap: 8px }

/* Words that float over the swarm let the pointer through. */
.chip, .coach {
  position: absolute;
  margin: 0;
  padding: 5px 14px;
  border-radius: 18px;
  background: #16241be6;
  color: var(--cream);
  font-size: 1rem;
  font-weight: 600;
  pointer-events: none;
  user-select: none;
}

.chip { top: 12px; display: flex; align-items: center; gap: 6px; font-variant-numeric: tabular-nums }
.chip.left { left: 12px }
.chip.right { right: 12px }
.flair svg { width: 22px; height: 22px; color: #56684f; stroke-width: 2.5 }
.flair svg.lit { color: var(--honey) }
.coach { bottom: 10px; left: 50%; width: max-content; max-width: 96%; translate: -50%; text-align: center }

/* The cluster melts away as the swarm takes off. */
.gone { opacity: 0; transition: opacity 2.2s ease-in }

.note.outcome {
  inset: 50% auto auto 50%;
  flex-direction: column;
  flex-wrap: nowrap;
  width: min(30rem, 100% - 24px);
  padding: 24px 20px;
  translate: -50% -50%;
  text-align: center;
}

.outcome dl { display: flex; gap: 8px; justify-content: space-evenly; width: 100%; margin: 4px 0 }
.outcome dt { color: var(--faint); font-size: 0.8rem; font-weight: 400 }
.outcome dd { margin: 0; font-size: 1.25rem; font-weight: 700 }

.stars { display: flex; gap: 0.1em }
.stars svg { width: 1em; height: 1em; color: #56684f; fill: currentColor }
.stars svg.earned { color: var(--honey) }
.outcome .stars { font-size: 2.4rem }

.note .best { color: var(--faint); font-size: 0.9rem }

.days { display: flex; gap: 6px }

.days button {
  display: grid;
  justify-items: center;
  width: 46px;
  padding: 3px 0 6px;
  border: 1px solid var(--line);
  border-radius: 10px;
  background: var(--panel);
  font-weight: 700;
  text-align: center;
}

.days button:hover { border-color: var(--faint) }
.days button[aria-current="true"] { border-color: var(--honey); color: var(--honey) }
.days .stars { font-size: 10px }

.tools { display: flex }
.tools button[aria-pressed] { background: none }
.tools button:enabled { color: var(--cream) }
.tools svg { width: 20px; height: 20px }

.steps {
  display: grid;
  flex-basis: 100%;
  grid-template-columns: repeat(3, 1fr);
  gap: 14px;
  margin: 0;
  padding: 10px 0 0;
  border-top: 1px solid var(--line);
  list-style: none;
}

.steps li { margin: 0; counter-increment: step; line-height: 1.3 }
.steps b { display: block; color: var(--honey) }
.steps b::before { content: counter(step) ". " }

.keys { margin: 0; color: var(--faint); font-size: 0.85rem; text-align: center }
.keys kbd { border: 1px solid #66795f; background: #0d1610; color: var(--cream) }
.keys kbd + kbd { margin-left: 3px }

.for-touch { display: none }

@media (pointer: coarse) {
  .for-touch { display: inline }
  .for-mouse { display: none }
}

dialog.help { width: min(40rem, 100vw - 24px); max-width: none; background: var(--panel); color: var(--cream) }
.help h2 { color: var(--honey); font: 700 1.5rem var(--font-heading) }
.help .keys { margin-top: 10px; text-align: left }
.help dl { display: block }
.help dt { margin-top: 10px; color: var(--cream); font-weight: 700 }
.help dd { margin: 0; color: var(--faint) }

/* On a small screen, the parts of the header and the side column are placed one by one. */
@media (max-aspect-ratio: 1/1), (max-height: 540px) {
  main > header, aside { display: contents }
  h1 { grid-area: title; align-self: center }
  .tools { grid-area: tools; align-self: center; justify-self: end }
  .days { grid-area: days; justify-content: center }
  .stage { grid-area: stage }
  .map { grid-area: map; width: 100% }
  .tally { grid-area: tally }
  .readout { grid-area: readout }
  .waggle { grid-area: waggle }
  aside > .keys { display: none }
  .tally, .readout { padding: 6px 10px; border-radius: 12px; font-size: 0.8rem }
  .tally h2 { margin-bottom: 2px; font-size: 0.85rem }
  .tally ul { gap: 0 6px }
  .readout dt { font-size: 0.7rem }
  .readout dd, .chip, .coach, .note p, .steps { font-size: 0.8rem }
  .readout dd { font-size: 0.85rem }
  .note { inset: auto 6px 6px; gap: 8px 10px; padding: 10px 12px }
  .note > div:first-child { flex-basis: 10rem }
  .note h2 { font-size: 1.2rem }
  .note button { padding-inline: 14px }
  .note.outcome { padding: 14px 10px }
  .steps { gap: 8px; padding-top: 6px }
}

/* Upright, the map goes above the swarm and the waggle button below it. */
@media (max-aspect-ratio: 1/1) {
  main {
    --stage: max(min(100vw - 16px, (100dvh - 140px) / 1.42), 280px);
    grid-template:
      "title title tools" 44px
      "map tally tally" auto
      "map readout readout" auto
      "stage stage stage" auto
      "waggle waggle waggle" auto
      "days days days" auto
      / calc(var(--stage) * 0.42) calc(var(--stage) * 0.58 - 132px) 120px;
    gap: 6px;
  }

  .days { margin-top: 14px }
  .readout { gap: 0 6px }
  .readout dd { font-size: 0.75rem }
}

/* The waggle button has nothing to do yet, so the briefing covers it and leaves the dance in view. */
@media (max-aspect-ratio: 1/1) and (any-pointer: coarse) {
  .note.briefing { inset: auto 0 -70px; z-index: 1; background: #16241b }
}

/* On its side, a phone has the swarm under one thumb and the waggle button under the other. */
@media (min-aspect-ratio: 1001/1000) and (max-height: 540px) {
  main {
    --stage: min(100dvh - 12px, 46vw);
    grid-template:
      "stage title tools" 40px
      "stage days days" auto
      "stage map tally" auto
      "stage map readout" 1fr
      "stage waggle waggle" auto
      / var(--stage) calc(var(--stage) * 0.52) calc(var(--stage) * 0.56);
    gap: 4px 8px;
    padding: 0;
  }

  .waggle { min-height: 56px }

  h1 { font-size: 1rem; white-space: nowrap }
  .stage { align-self: center }
  .readout { align-self: start }
  .readout dd { font-size: 0.75rem }
}
