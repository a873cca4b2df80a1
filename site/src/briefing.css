.briefing { max-width: 37rem; }
.dateline { color: #b3232f; font: 700 0.72rem var(--font-sans); letter-spacing: 0.12em; text-transform: uppercase; }
.progress { font: 600 0.8rem var(--font-sans); }
h2 { font-size: clamp(1.1rem, 3vw, 1.4rem); }
h2 span { white-space: nowrap; }
mark { padding: 0 0.2em; background: var(--gold); color: inherit; white-space: nowrap; }
.advice { font-style: italic; }
.keys { color: #5b5140; font: 0.8rem / 1.6 var(--font-sans); }
kbd { border-color: #a89c82; background: white; color: inherit; }

@media (height < 520px) {
  h2 { font-size: 1.1rem; }
}

@media (pointer: coarse) {
  .keyboard { display: none; }
}
