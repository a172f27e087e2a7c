/* In a short window, the map gives way to what's below it. */
aside {
  display: grid;
  grid-template: minmax(0, var(--aside-width)) / 100%;
  gap: 10px;
  align-content: start;
  max-height: var(--height-below-header);
}

.map { position: relative; justify-self: center; height: 100%; aspect-ratio: 1 }

.map > span {
  position: absolute;
  padding: 0 2px;
  border-radius: 4px;
  background: #20170bd9;
  font: 700 12px / 1.1 var(--font-sans);
  white-space: nowrap;
  translate: -50% -50%;
}

.tally, .readout {
  margin: 0;
  padding: 12px 16px;
  border: 1px solid var(--line);
  border-radius: 16px;
  background: var(--panel);
}

.tally h2 { margin: 0 0 6px; font-size: 1.05rem }

.tally ul {
  display: grid;
  grid-template-columns: auto 1fr 2ch;
  gap: 3px 10px;
  margin: 0;
  padding: 0;
}

.tally li {
  display: grid;
  grid-column: 1 / -1;
  grid-template-columns: subgrid;
  align-items: center;
  margin: 0;
}

.tally b { font-variant-numeric: tabular-nums; text-align: right }

.bar { height: 12px; overflow: hidden; border-radius: 6px; background: #0d1610 }
.bar > div { height: 100%; border-radius: 6px; transition: width 0.25s }

.readout { display: block }
.readout > div { display: flex; gap: 6px; align-items: baseline; justify-content: space-between }
.readout dt { color: var(--faint); font-size: 0.8rem; font-weight: 400; white-space: nowrap }

.readout dd {
  margin: 0;
  font-size: 1.05rem;
  font-weight: 600;
  font-variant-numeric: tabular-nums;
  white-space: nowrap;
}
