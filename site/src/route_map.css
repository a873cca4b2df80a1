.route-map {
  display: grid;
  grid-template-columns: 14rem 1fr;
  align-items: center;
  padding: 0.45rem 1.8rem 0.45rem 1rem;
  border-block: 1px solid #ffffff1c;
}

span { color: #aab2d5; font: italic 0.95rem var(--font-heading); }
svg { width: 100%; overflow: visible; }
line { stroke-linecap: round; }
text { fill: var(--gold); font-size: 15px; }
.track { stroke: var(--bright); stroke-width: 1.5; opacity: 0.5; }
.trail { stroke: var(--bright); stroke-width: 4; }
.leap { stroke: white; stroke-width: 3; }
.map-bridge rect { fill: var(--gold); opacity: 0.55; }
.map-bridge line { stroke: var(--gold); stroke-width: 6; }
.gone { opacity: 0.45; }
.finish { stroke: var(--cream); stroke-dasharray: 2 4; }
.now { stroke: var(--cream); stroke-width: 1.5; }

@media (width < 760px) {
  .route-map { grid-template-columns: 1fr; padding-inline: 2rem 1.5rem; }
  span { display: none; }
}

@media (forced-colors: active) {
  svg { --gold: Highlight; --cream: CanvasText; }
  .track, .trail, .leap { stroke: CanvasText; }
  .track, .gone { opacity: 0.7; }
  .finish { stroke-width: 2; }
  .now { stroke-width: 3; filter: drop-shadow(2px 0 Canvas) drop-shadow(-2px 0 Canvas); }
}
