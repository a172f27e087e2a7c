/* A card that lies over the foot of the swarm. The class isn't `card`, which the look has its own
   rules for. */
.game-card {
  position: absolute;
  inset: auto 16px 16px;
  display: flex;
  flex-wrap: wrap;
  align-items: center;
  justify-content: space-between;
  gap: 12px 20px;
  padding: 16px 20px;
  border: 1px solid var(--line);
  border-radius: 16px;
  background: #16241bf2;
  box-shadow: 0 8px 30px #0008;
}

.game-card > div:first-child { flex: 1 1 14rem }
.game-card h2 { margin: 0; color: var(--honey); font: 700 1.5rem var(--font-heading) }
.game-card h2 small { margin-right: 4px; color: var(--faint); font: 600 0.85rem var(--font-sans) }
.game-card p { margin: 4px 0 0; font-size: 1rem }
.game-card button { min-height: 44px; padding-inline: 22px; font-size: 1rem }
.choices { display: flex; flex-wrap: wrap; gap: 8px }
.game-card .best { color: var(--faint); font-size: 0.9rem }

/* The switch goes under Dance, and takes no more of the briefing's width. */
.start { display: grid; margin-bottom: -8px }
.start .short-day { flex-direction: column; justify-content: center; line-height: 1.1 }

.game-card .short-day {
  display: flex;
  align-items: center;
  gap: 2px 8px;
  min-height: 44px;
  font-size: 0.9rem;
  white-space: nowrap;
  cursor: pointer;
}

.game-card .short-day:has(:disabled) { color: var(--faint); cursor: default }
.paused { row-gap: 0 }
.paused h2 { margin-right: auto }
.paused p { flex-grow: 1; margin: 0; color: var(--faint); font-size: 0.85rem; text-align: right }
.game-card .practice { color: var(--faint); font-weight: 600 }

.game-card.outcome {
  inset: 50% auto auto 50%;
  flex-direction: column;
  flex-wrap: nowrap;
  width: min(30rem, 100% - 24px);
  padding: 24px 20px;
  translate: -50% -50%;
  text-align: center;
}

.outcome dl { display: flex; gap: 8px; justify-content: space-evenly; width: 100%; margin: 4px 0 }
.outcome dl > div { display: grid; align-content: end }
.outcome dt { color: var(--faint); font-size: 0.8rem; font-weight: 400 }
.outcome dd { margin: 0; font-size: 1.25rem; font-weight: 700; white-space: nowrap }

.stars { display: flex; gap: 0.1em }
.stars svg { width: 1em; height: 1em; color: #56684f; fill: currentColor }
.stars svg.earned { color: var(--honey) }
.outcome .stars { font-size: 2.4rem }
