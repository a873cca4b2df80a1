#baton {
  display: flex;
  flex-direction: column;
  gap: 0;
  height: 3.7rem;
  border: 2px solid var(--gold);
  border-radius: 2rem;
  background: linear-gradient(#ffe29a, #f0b93c);
  color: #2b1d02;
  font: 700 1.2rem var(--font-heading);
  touch-action: manipulation;
  user-select: none;
  transition: none;
}

#baton small { color: inherit; font: 500 0.78rem var(--font-sans); }
#baton:active { scale: 0.98; }
#baton.switch:not(.smooth) { border-color: #59639a; background: #28305a; color: var(--cream); }
.smooth { box-shadow: 0 0 30px #ffd36699; }

/* A phone has no room for it between the gauges, so it gets the row below. */
@media (width < 760px) {
  #baton { grid-area: 2 / 1 / 3 / 3; }
}

@media (forced-colors: active) {
  #baton.smooth {
    border-color: Highlight;
    outline-color: Highlight;
    background: Highlight;
    color: HighlightText;
    box-shadow: none;
    forced-color-adjust: none;
  }
}
