.stage {
  position: relative;
  place-self: start center;
  width: var(--stage-width);
  margin-bottom: var(--coach-height);
}

/* Canvases of the same size, one above another. */
.layers {
  display: grid;
  overflow: hidden;
  border-radius: 20px;
}

.layers > canvas {
  grid-area: 1 / 1;
  width: 100%;
  height: auto;
}

#floor {
  outline: none;
  cursor: crosshair;
  touch-action: none;
  user-select: none;
  -webkit-user-select: none;
}

.touch-buttons { display: none; grid-template-columns: 2fr 1fr; gap: 6px }

.touch-buttons button {
  min-height: 64px;
  font-size: 1.1rem;
  touch-action: none;
  user-select: none;
  -webkit-user-select: none;
}

.stop.ready:enabled { border-color: var(--stop); background: var(--stop); color: #fff }

@media (any-pointer: coarse) { .touch-buttons { display: grid } }

.gauge, .coach {
  position: absolute;
  margin: 0;
  color: var(--cream);
  font-size: 1rem;
  font-weight: 600;
  pointer-events: none;
  user-select: none;
}

/* The gauges keep to the picture's top corners, where no bee or mark can reach and no card lies. A
   corner narrows downward, so the widest come first. A swarm of 300px or less leaves them no air,
   and one of 800px leaves them the most. */
.gauge {
  --air: clamp(0px, (var(--stage-width) - 300px) / 50, 10px);
  top: var(--air);
  display: flex;
  align-items: center;
  gap: 0.25em;
  padding: calc(var(--air) / 2) calc(0.35em + var(--air));
  border-radius: 1em;
  background: #16241be6;
  font-variant-numeric: tabular-nums;
  line-height: 1.25;
}

.gauge.left { left: var(--air) }
.gauge.right { right: var(--air) }

/* The clock is one gauge down, with a little under a third of the air between them. */
.gauge.clock { top: calc(1lh + 2.3 * var(--air) + 1px) }

.gauge.flair { gap: calc(var(--air) / 2) }
.flair svg { width: min(1.25em, var(--stage-width) * 0.05); height: 1lh; color: #56684f; stroke-width: 2.5 }
.flair svg:first-of-type { margin-left: 0.2em }
.flair svg.lit { color: var(--honey) }

.gauge.signal { padding-left: calc(0.1em + var(--air)); color: var(--faint) }
.signal svg { width: 1.2em; height: 1.2em; color: #56684f }
.gauge.signal.ready { color: var(--cream) }
.signal.ready svg { color: #fff; fill: var(--stop) }

/* A bee can stand at the picture's very foot, so the coach has two lines' room below it. She takes
   in the 6px gap that follows, and upright she may be wider than the swarm. */
.coach {
  inset: 100% auto auto 50%;
  display: grid;
  align-items: center;
  width: var(--upright-width, 100%);
  min-height: calc(var(--coach-height) + 6px);
  translate: -50%;
  line-height: 1.2;
  text-align: center;
}

/* The cluster melts away as the swarm takes off. */
.gone { opacity: 0; transition: opacity 2.2s ease-in }
