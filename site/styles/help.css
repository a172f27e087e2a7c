.steps {
  display: grid;
  flex-basis: 100%;
  grid-template-columns: repeat(3, 1fr);
  gap: 14px;
  margin: 0;
  padding: 10px 0 0;
  border-top: 1px solid var(--line);
  list-style: none;
}

.steps li { margin: 0; counter-increment: step; line-height: 1.3 }
.steps b { display: block; color: var(--honey) }
.steps b::before { content: counter(step) ". " }

.keys { margin: 0; color: var(--faint); font-size: 0.85rem; text-align: center }
.keys kbd { border: 1px solid #66795f; background: #0d1610; color: var(--cream) }
.keys kbd + kbd { margin-left: 3px }

.for-touch { display: none }

@media (pointer: coarse) {
  .for-touch { display: inline }
  .for-mouse { display: none }
}

/* The help can scroll, so it follows the browser's font, which is what `medium` means. Its sizes are
   in ems, since a rem is limited by the window. */
dialog.help {
  --text: 0.875em;
  --small: 0.93em;
  width: min(40em, 100vw - 24px);
  max-width: none;
  background: var(--panel);
  color: var(--cream);
  font-size: medium;
}

@media (pointer: coarse) { dialog.help { --text: 1em; --small: 0.875em } }

.help :is(.steps, dl, footer) { font-size: var(--text) }
.help h2 { outline: none; color: var(--honey); font: 700 1.5em var(--font-heading) }
.help .keys { margin-top: 10px; font-size: 0.85em; text-align: left }
.help dl { display: block }
.help dt { margin-top: 10px; color: var(--cream); font-weight: 700 }
.help dd { margin: 0; color: var(--faint) }
