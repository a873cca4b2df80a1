.ribbons {
  --tick: 13px;
  --now: 15rem;
  --stroke: 7px;
  --row: calc(100% / var(--lanes));
  position: absolute;
  inset: 0;
  overflow: clip;
  background: var(--night);
  user-select: none;
}

.roll {
  position: absolute;
  inset: 0 auto 0 var(--now);
  width: calc(var(--length) * var(--tick));
  background: linear-gradient(90deg, #ffffff14 1px, transparent 1px) 0 0 / calc(16 * var(--tick));
  will-change: translate;
}

path {
  fill: none;
  stroke: var(--bright);
  stroke-linecap: round;
  stroke-linejoin: round;
  vector-effect: non-scaling-stroke;
}

.ribbon { display: block; width: 100%; height: var(--row); overflow: visible; }
.silk { stroke-width: calc(var(--stroke) * 2.4); opacity: 0.16; }
.notes { stroke-width: var(--stroke); }
.ribbon .notes { opacity: 0.7; }
.played .silk { opacity: 0.4; }
.played .notes { opacity: 1; }

.shared, .bridge {
  position: absolute;
  top: calc(var(--lane) * var(--row));
  left: calc(var(--start) * var(--tick));
  width: calc((var(--end) - var(--start)) * var(--tick));
  height: calc(var(--span, 1) * var(--row));
  border-radius: 10px;
}

.shared { --bright: #dfe3f0; color: var(--bright); }
.shared.smooth { --bright: var(--gold); box-shadow: inset 0 0 0 1.5px #ffd36699; }
.shared svg { display: block; width: 100%; height: 100%; overflow: visible; }

.shared b {
  position: absolute;
  left: calc(var(--middle) * var(--tick));
  translate: -50% calc(-100% - 5px);
  font-size: 11px;
  line-height: 1;
}

.bridge { overflow: clip; background: #ffc53d38; }

.bridge::before {
  content: "";
  position: absolute;
  inset: -26px 0 0;
  background: url(/chevron.svg) center 0 / 22px 26px repeat-y;
  animation: flow 0.7s linear infinite;
}

.bridge.upward { scale: 1 -1; }
.bridge.open { background: #ffc53d66; box-shadow: 0 0 28px #ffd36688; }
@keyframes flow { to { translate: 0 26px; } }

.final-chord {
  position: absolute;
  inset: 0 0 0 auto;
  width: calc(16 * var(--tick));
  padding: 2px 10px;
  border-left: 5px double var(--cream);
  background: linear-gradient(90deg, #ffffff1c, transparent);
  font: italic 0.9rem var(--font-heading);
}

.past {
  position: absolute;
  inset: 0 auto 0 0;
  width: calc(var(--now) + 1px);
  border-right: 2px solid var(--cream);
  background: linear-gradient(90deg, var(--night) 64%, #141a3333);
}

.lane {
  position: relative;
  display: flex;
  align-items: center;
  justify-content: start;
  width: 100%;
  height: var(--row);
  min-height: 0;
  padding: 0 0 0 1rem;
  border-radius: 0;
  border-top: 1px solid #ffffff12;
  background: none;
  color: var(--bright);
  opacity: 1;
  outline-offset: -3px;
  touch-action: manipulation;
}

.lane:enabled:hover { background: #ffffff0a; }

.lane[aria-current] {
  background: color-mix(in srgb, var(--bright) 10%, transparent);
  box-shadow: inset 4px 0 var(--bright);
}

.name { display: grid; grid-template-columns: auto auto; gap: 0 0.5rem; align-items: center; }
.name strong { font: 600 1rem var(--font-heading); }
.name small { grid-column: 2; color: var(--gold); font-size: 0.72rem; }

.bead, .pointer { position: absolute; left: var(--now); pointer-events: none; }

.bead {
  top: calc(var(--lane) * var(--row));
  width: 16px;
  height: 16px;
  translate: -50% -50%;
  border-radius: 50%;
  background: white;
  box-shadow: 0 0 14px 4px #ffffff88;
  transition: top 70ms;
}

.pointer {
  top: calc((var(--lane) + 0.5) * var(--row));
  width: 38px;
  height: 28px;
  translate: calc(-100% - 3px) -50%;
  background: var(--gold);
  clip-path: polygon(0 28%, 50% 28%, 50% 0, 100% 50%, 50% 100%, 50% 72%, 0 72%, 14% 50%);
  transition: top 140ms ease-out;
}

@media (width < 760px) or (height < 520px) {
  .name { display: flex; }
  .name small span { display: none; }
}

@media (width < 760px) {
  .ribbons { --tick: 8.5px; --now: 3.6rem; --stroke: 5px; }
  .past { background: #141a33aa; }
  .lane { align-items: start; padding: 2px 0 0 8px; }
  .name { gap: 0.3rem; padding-right: 4px; background: #141a33cc; font-size: 0.65rem; }
  .name strong { font-size: 0.75rem; }
  .pointer { width: 30px; height: 22px; margin-top: 7px; }
}

/* A browser that forces its colors would drop every fill, so these parts take its colors by name. */
@media (forced-colors: active) {
  .ribbons {
    --night: Canvas;
    --cream: CanvasText;
    --gold: Highlight;
    color: CanvasText;
    forced-color-adjust: none;
    isolation: isolate;
  }

  .ribbon, .shared, .lane { --bright: CanvasText; }
  .shared.smooth, .bridge.open { box-shadow: none; }
  .bridge { border: 3px solid Highlight; border-radius: 0; }
  .past { background: linear-gradient(to left, transparent 3.6rem, Canvas 5.4rem); }
  .lane { border: 0; border-top: 1px solid CanvasText; outline-color: Highlight; }
  .name { z-index: 1; background: Canvas; }
  .name small, .shared b { color: CanvasText; }
  .bead { background: CanvasText; box-shadow: 0 0 0 3px Canvas; }

  /* It has a margin of its own shape, to set it off from the notes. */
  .pointer { z-index: 1; scale: 1.25; transform-origin: right; background: Canvas; }
  .pointer::before { content: ""; position: absolute; inset: 2px; background: CanvasText; clip-path: inherit; }
}
