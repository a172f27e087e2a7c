/* On a small screen, the parts of the header and the side column are placed one by one. */
@media (max-aspect-ratio: 1/1), (max-height: 540px) {
  main {
    --title-height: 44px;
    --buttons-height: 56px;

    /* The panels are the tally and the readout, whose words don't wrap. */
    --narrowest-panels: 202px;
  }

  main > header, aside { display: contents }
  h1 { grid-area: title; align-self: center }
  .tools { grid-area: tools; align-self: center; justify-self: end }
  .days { grid-area: days; justify-content: center }
  .stage { grid-area: stage }
  .map { grid-area: map; width: 100%; height: auto; align-self: center }
  .tally { grid-area: tally }
  .readout { grid-area: readout }
  .touch-buttons { grid-area: buttons }
  .touch-buttons button { min-height: var(--buttons-height) }
  aside > .keys { display: none }
  .tally, .readout { padding: 6px 10px; border-radius: 12px; font-size: 0.8rem }
  .tally h2 { margin-bottom: 2px; font-size: 0.85rem }
  .tally ul { gap: 0 6px }
  .readout dt { font-size: 0.7rem }
  .readout dd { font-size: 0.75rem }
}

/* What lies over a small swarm is small too. The cards use the coach's room too, since she has
   nothing to say while one is up. Upright, they're as wide as the page's column, and not the
   swarm. */
@media (max-aspect-ratio: 1/1), (max-height: 540px), (max-width: 760px) {
  .gauge, .coach, .game-card p, .steps { font-size: 0.8rem }
  .help .steps { font-size: 0.8em }

  .game-card {
    inset: auto calc((100% - var(--upright-width, 100%)) / 2) calc(-1 * var(--coach-height));
    gap: 8px 10px;
    padding: 10px 12px;
    border-radius: 10px;
    background: #16241b;
  }

  .game-card > div:first-child { flex-basis: 9rem }
  .game-card h2 { font-size: 1.2rem }
  .game-card button { padding-inline: 14px }
  .game-card .short-day { font-size: 0.8rem }
  .paused .short-day { margin-block: -10px -8px }
  .paused .choices, .paused p { order: 1; flex-basis: 100% }

  .game-card.outcome {
    /* It's centered on the swarm and the coach's usual 28px together. */
    top: calc(50% + 14px);
    width: min(30rem, var(--upright-width, 100%) - 24px);
    gap: 4px;
    padding: 10px;
  }

  .outcome .stars { font-size: 2rem }
  .outcome dt { line-height: 1.15 }
  .outcome dd { font-size: 1.05rem }
  .steps { gap: 8px; padding-top: 6px }
}

/* Upright, the map goes above the swarm and the touch buttons below it. The swarm gives up some of
   its room to the coach, unless the whole page fits without that. */
@media (max-aspect-ratio: 1/1) {
  :root { --font-limit: min(100dvh / 45, 100vw / 25) }

  main {
    --grid-gap: 6px;
    --edge: 8px;
    --under-buttons: 14px;
    --tools-width: 120px;

    /* The map has this share of the width, and the panels beside it have the rest. */
    --map-share: 0.42;
    --map-width: calc(var(--upright-width) * var(--map-share));

    /* The title, the buttons, and the three gaps that part them from the map and the swarm. */
    --fixed-rows: calc(
      var(--title-height) + var(--buttons-height) + var(--under-buttons) + 3 * var(--grid-gap)
    );

    /* At the worst, the swarm and the coach together are this much taller than the page is wide. */
    --coach-overhang: 8px;

    /* The page is as wide as it can be with all but the days in view. This is the height that's
       left for the swarm and the row above it, which is as tall as the map or as the panels. Those
       are 160px with four homes, at the usual font. Below 280px, the page scrolls instead. */
    --height-for-pictures: calc(100dvh - var(--fixed-rows) - var(--coach-overhang));
    --upright-width: max(280px, min(
      100vw - 2 * var(--edge),
      var(--height-for-pictures) / (1 + var(--map-share)),
      var(--height-for-pictures) - 160px
    ));

    /* The swarm is as wide as the page if the days still fit below it. Here the panels are allowed
       8px to spare, and grow with the font. */
    --map-row-height: max(var(--map-width), 168px, 10.5rem);
    --height-for-swarm: calc(
      100dvh - var(--fixed-rows) - var(--map-row-height) - var(--coach-height)
        - var(--grid-gap) - var(--days-height)
    );
    --stage-width: clamp(
      var(--upright-width) + var(--coach-overhang) - var(--coach-height),
      var(--height-for-swarm),
      var(--upright-width)
    );

    /* The panels span the last two columns, and the tools have the last. */
    --panels-width: max(
      var(--upright-width) - var(--map-width) - var(--grid-gap),
      var(--narrowest-panels)
    );

    grid-template:
      "title title tools" var(--title-height)
      "map tally tally" auto
      "map readout readout" auto
      "stage stage stage" auto
      "buttons buttons buttons" auto
      "days days days" auto
      / minmax(0, var(--map-width))
        calc(var(--panels-width) - var(--grid-gap) - var(--tools-width))
        var(--tools-width);
    gap: var(--grid-gap);
    padding-inline: var(--edge);
  }

  .touch-buttons {
    justify-self: center;
    width: var(--upright-width);
    margin-bottom: var(--under-buttons);
  }
}

/* The buttons have nothing to do yet, so the briefing covers them and leaves the dance in view. */
@media (max-aspect-ratio: 1/1) and (any-pointer: coarse) {
  .game-card.briefing {
    bottom: calc(-1 * (var(--coach-height) + var(--grid-gap) + var(--buttons-height)));
    z-index: 1;
  }
}

/* On its side, a phone has the swarm under one thumb and the buttons under the other. */
@media (min-aspect-ratio: 1001/1000) and (max-height: 540px) {
  main {
    /* The swarm leaves the coach her 28px, with 9px to spare above and below. The map and the
       panels each take a little over half its width, so it can have only 46% of the window's. */
    --stage-width: min(100dvh - 28px - 2 * 9px, 46vw);
    --map-width: calc(var(--stage-width) * 0.52);
    --panels-width: max(var(--stage-width) * 0.56, var(--narrowest-panels));

    grid-template:
      "stage title tools" var(--title-height)
      "stage days days" auto
      "stage map tally" auto
      "stage map readout" 1fr
      "stage buttons buttons" auto
      / var(--stage-width) minmax(0, var(--map-width)) var(--panels-width);
    gap: 4px 8px;
    padding: 0 4px;
  }

  h1 { font-size: 1rem; white-space: nowrap }
  .stage { align-self: center }
  .readout { align-self: start }
}
