.controls {
  display: grid;
  grid-template-columns: 1fr minmax(0, 21rem) 1fr;
  gap: 0.6rem 1.5rem;
  align-items: center;
  padding: 0.7rem 1rem;
}

.beside button { background: #28305a; }
.beside button:hover { background: #384279; }
.beside { display: flex; flex-wrap: wrap; gap: 0.5rem; align-items: center; justify-content: end; }
.gauge { flex: 1; max-width: 13rem; }
.gauge p { display: flex; justify-content: space-between; margin: 0 0 4px; font-size: 0.85rem; }
.tube, .lamps div { height: 10px; overflow: hidden; border-radius: 5px; background: #ffffff22; }
.tube div { height: 100%; background: linear-gradient(90deg, #ffa8a0, #f43b47); transition: width 0.4s; }
.lamps { display: grid; grid-auto-flow: column; gap: 4px; }
.lamps .lit { background: var(--gold); box-shadow: 0 0 10px var(--gold); }

@media (width < 760px) {
  .controls { grid-template-columns: minmax(8.5rem, 1fr) minmax(55%, auto); column-gap: 1rem; }
}

/* A second row of buttons would take its room from the ribbons. */
@media (width < 440px) or (height < 520px) {
  .controls { column-gap: 0.5rem; }
  .beside button:not(.icon) { padding-inline: 0.5rem; font-size: 0.8rem; }
}

@media (forced-colors: active) {
  .tube, .lamps div { box-sizing: border-box; border: 1px solid CanvasText; }
  .tube div, .lamps .lit { background: Highlight; box-shadow: none; forced-color-adjust: none; }
}
