.stage { position: relative; place-self: start center; width: var(--stage) }

/* Canvases of the same size, one above another. */
.layers {
  display: grid;
  overflow: hidden;
  border-radius: 20px;
}

.layers > canvas {
  grid-area: 1 / 1;
  width: 100%;
  height: auto;
}

#floor {
  outline: none;
  cursor: crosshair;
  touch-action: none;
  user-select: none;
  -webkit-user-select: none;
}

.touch-buttons { display: none; grid-template-columns: 2fr 1fr; gap: 6px }

.touch-buttons button {
  min-height: 64px;
  font-size: 1.1rem;
  touch-action: none;
  user-select: none;
  -webkit-user-select: none;
}

.stop.ready:enabled { border-color: var(--stop); background: var(--stop); color: #fff }

@media (any-pointer: coarse) { .touch-buttons { display: grid } }

/* Words that float over the swarm let the pointer through. */
.chip, .coach {
  position: absolute;
  margin: 0;
  padding: 5px 14px;
  border-radius: 18px;
  background: #16241be6;
  color: var(--cream);
  font-size: 1rem;
  font-weight: 600;
  pointer-events: none;
  user-select: none;
}

.chip {
  top: 12px;
  display: flex;
  align-items: center;
  gap: 6px;
  font-variant-numeric: tabular-nums;
}

.chip.left { left: 12px }
.chip.right { right: 12px }
.flair svg { width: 22px; height: 22px; color: #56684f; stroke-width: 2.5 }
.flair svg.lit { color: var(--honey) }

.chip.signal { top: calc(26px + 1lh); padding-inline: 8px 10px; color: var(--faint) }
.signal svg { width: 1.2em; height: 1.2em; color: #56684f }
.chip.signal.ready { color: var(--cream) }
.signal.ready svg { color: #fff; fill: var(--stop) }

.coach {
  bottom: 10px;
  left: 50%;
  width: max-content;
  max-width: 96%;
  translate: -50%;
  text-align: center;
}

/* The cluster melts away as the swarm takes off. */
.gone { opacity: 0; transition: opacity 2.2s ease-in }
