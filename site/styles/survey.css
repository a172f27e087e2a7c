aside {
  display: flex;
  flex-direction: column;
  gap: 10px;
  min-width: 0;
}

/* In a short window, the map gives way to what's below it. */
.map { align-self: center; width: min(100%, var(--stage) - var(--below-map, 215px)) }
aside:has(.tally li:nth-child(3)) { --below-map: 265px }

.tally, .readout {
  margin: 0;
  padding: 12px 16px;
  border: 1px solid var(--line);
  border-radius: 16px;
  background: var(--panel);
}

.tally h2 { margin: 0 0 6px; font-size: 1.05rem }

.tally ul {
  display: grid;
  grid-template-columns: auto 1fr 2ch;
  gap: 3px 10px;
  margin: 0;
  padding: 0;
}

.tally li {
  display: grid;
  grid-column: 1 / -1;
  grid-template-columns: subgrid;
  align-items: center;
  margin: 0;
}

.tally b { font-variant-numeric: tabular-nums; text-align: right }

.bar { height: 12px; overflow: hidden; border-radius: 6px; background: #0d1610 }
.bar > div { height: 100%; border-radius: 6px; transition: width 0.25s }

.readout { display: grid; grid-template-columns: 1fr 1fr; gap: 4px 12px }
.readout dt { color: var(--faint); font-size: 0.8rem; font-weight: 400 }

.readout dd {
  margin: 0;
  font-size: 1.05rem;
  font-weight: 600;
  font-variant-numeric: tabular-nums;
  white-space: nowrap;
}
