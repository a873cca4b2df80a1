.newspaper { grid-template-columns: 1fr 1fr; max-width: 42rem; outline: none; animation: arrive 0.6s ease-out; }
@keyframes arrive { from { rotate: -360deg; scale: 0; } }

.masthead {
  grid-column: 1 / -1;
  border-bottom: 3px double;
  font-variant: small-caps;
  font-size: 1.1rem;
  letter-spacing: 0.18em;
  text-align: center;
}

.report { display: grid; gap: 0.4rem; align-content: start; font-size: 0.92rem; }
h2 { font-size: 1.4rem; }
.score { display: flex; gap: 0.7rem; align-items: center; font-size: 1.9rem; }
.total { display: grid; font: 600 0.8rem var(--font-sans); }

ol { max-height: 9.6rem; margin: 0; padding: 0; overflow-y: auto; font-size: 0.9rem; }
li { display: flex; gap: 0.4rem; align-items: center; margin: 0; padding: 2px 0; border-bottom: 1px solid #0002; }
small { margin-left: auto; color: #5b5140; font: 0.75rem var(--font-sans); white-space: nowrap; }
em { width: 1.8rem; color: #23702c; font: 700 0.8rem var(--font-sans); text-align: right; }
.rough { color: #b3232f; }

footer { grid-column: 1 / -1; display: flex; flex-wrap: wrap; gap: 0.4rem; }
button { border-color: #a89c82; background: #fffaf0; color: inherit; font-family: var(--font-sans); outline-color: #241a1a; }
button:hover { background: var(--gold); }

.edition { grid-template-columns: minmax(0, 1fr); width: min(34rem, 100% - 1.2rem); }
.edition h2 { text-align: center; }
.figures { display: flex; flex-wrap: wrap; gap: 0 1rem; justify-content: center; font: 600 0.8rem var(--font-sans); }
.edition ol { max-height: none; overflow: visible; }
.visit { display: flex; flex: 1; flex-wrap: wrap; gap: 0 0.5rem; align-items: baseline; line-height: 1.15; }
.visit small { margin-left: 0; }
.won { display: flex; font-size: 1.2rem; }

/* This is a tab on top of the stand, where it covers no ribbon and takes none of their room. */
.toggle {
  height: auto;
  min-height: 0;
  margin: 2px 1.5rem 0 0;
  padding-block: 0;
  border-radius: 6px 6px 0 0;
  color: #241a1a;
  font-size: 0.8rem;
  outline-color: var(--gold);
}

@media (width < 760px) {
  .newspaper { grid-template-columns: 1fr; }
  .toggle { width: 6.2rem; margin-right: 0.3rem; padding-inline: 0.3rem; font-size: 0.72rem; line-height: 1.15; white-space: normal; }
}

/* On a short stand, the headline and the medals come before all that has to be scrolled to. */
@media ((width < 760px) and (height < 760px)) or (height < 520px) {
  .newspaper { grid-template-columns: 1fr; }
  .masthead { font-size: 0.8rem; }
  .report { gap: 0.2rem; }
  h2 { font-size: 1.15rem; }
  .story { order: 1; }
  .score { font-size: 1.5rem; }
  ol { max-height: none; }
}
