/* On a small screen, the parts of the header and the side column are placed one by one. */
@media (max-aspect-ratio: 1/1), (max-height: 540px) {
  main > header, aside { display: contents }
  h1 { grid-area: title; align-self: center }
  .tools { grid-area: tools; align-self: center; justify-self: end }
  .days { grid-area: days; justify-content: center }
  .stage { grid-area: stage }
  .map { grid-area: map; width: 100%; height: auto; align-self: center }
  .tally { grid-area: tally }
  .readout { grid-area: readout }
  .touch-buttons { grid-area: buttons }
  .touch-buttons button { min-height: 56px }
  aside > .keys { display: none }
  .tally, .readout { padding: 6px 10px; border-radius: 12px; font-size: 0.8rem }
  .tally h2 { margin-bottom: 2px; font-size: 0.85rem }
  .tally ul { gap: 0 6px }
  .readout dt { font-size: 0.7rem }
  .readout dd { font-size: 0.75rem }
}

/* What lies over a small swarm is small too. The cards use the coach's room too, since she has
   nothing to say while one is up. */
@media (max-aspect-ratio: 1/1), (max-height: 540px), (max-width: 760px) {
  .chip, .coach, .note p, .steps { font-size: 0.8rem }
  .help .steps { font-size: 0.8em }

  .note {
    inset: auto calc((100% - var(--room, 100%)) / 2) calc(-1 * var(--coach-room));
    gap: 8px 10px;
    padding: 10px 12px;
    border-radius: 10px;
    background: #16241b;
  }

  .note > div:first-child { flex-basis: 9rem }
  .note h2 { font-size: 1.2rem }
  .note button { padding-inline: 14px }
  .note .short-day { font-size: 0.8rem }
  .paused .short-day { margin-block: -10px -8px }
  .paused .choices, .paused p { order: 1; flex-basis: 100% }

  .note.outcome {
    top: calc(50% + 14px);
    width: min(30rem, var(--room, 100%) - 24px);
    gap: 4px;
    padding: 10px;
  }

  .outcome .stars { font-size: 2rem }
  .outcome dt { line-height: 1.15 }
  .outcome dd { font-size: 1.05rem }
  .steps { gap: 8px; padding-top: 6px }
}

/* Upright, the map goes above the swarm and the touch buttons below it. The swarm gives up some of
   its room to the coach, unless the whole page fits without that. */
@media (max-aspect-ratio: 1/1) {
  :root { --room-for-words: min(100dvh / 45, 100vw / 25) }

  main {
    --room: max(min(100vw - 16px, (100dvh - 140px) / 1.42, 100dvh - 300px), 280px);
    --days: clamp(52px, 3.25rem, 61px);
    --all-the-rest: calc(max(var(--room) * 0.42, 168px, 10.5rem) + var(--coach-room) + var(--days) + 138px);
    --stage: clamp(var(--room) + 8px - var(--coach-room), 100dvh - var(--all-the-rest), var(--room));
    grid-template:
      "title title tools" 44px
      "map tally tally" auto
      "map readout readout" auto
      "stage stage stage" auto
      "buttons buttons buttons" auto
      "days days days" auto
      / minmax(0, calc(var(--room) * 0.42)) max(var(--room) * 0.58 - 132px, 76px) 120px;
    gap: 6px;
    padding-inline: 8px;
  }

  .touch-buttons { justify-self: center; width: var(--room); margin-bottom: 14px }
}

/* The buttons have nothing to do yet, so the briefing covers them and leaves the dance in view. */
@media (max-aspect-ratio: 1/1) and (any-pointer: coarse) {
  .note.briefing { bottom: calc(-62px - var(--coach-room)); z-index: 1 }
}

/* On its side, a phone has the swarm under one thumb and the buttons under the other. */
@media (min-aspect-ratio: 1001/1000) and (max-height: 540px) {
  main {
    --stage: min(100dvh - 46px, 46vw);
    grid-template:
      "stage title tools" 44px
      "stage days days" auto
      "stage map tally" auto
      "stage map readout" 1fr
      "stage buttons buttons" auto
      / var(--stage) minmax(0, calc(var(--stage) * 0.52)) max(var(--stage) * 0.56, 202px);
    gap: 4px 8px;
    padding: 0 4px;
  }

  h1 { font-size: 1rem; white-space: nowrap }
  .stage { align-self: center }
  .readout { align-self: start }
}
