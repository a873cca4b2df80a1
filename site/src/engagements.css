h2 { font: 700 1.4rem var(--font-heading); }
.diary, .tours { display: grid; gap: 2px; }

.diary button, .tours button {
  display: flex;
  gap: 1rem;
  align-items: center;
  justify-content: space-between;
  padding: 0.5rem 0.8rem;
  font-size: 1.7rem;
  text-align: start;
}

.diary button:hover, .tours button:hover, [aria-current] { background: #ffffff14; }
span { display: grid; flex: 1; }
strong { font: 600 1.1rem / 1.4 var(--font-heading); }
small { color: #aab2d5; font-size: 0.8rem; }
.best { margin: 0 0 0.6rem; padding: 0 0.8rem; color: var(--gold); font-size: 0.85rem; }
.tours strong { color: var(--gold); }
.diary { padding-top: 0.5rem; border-top: 1px solid #ffffff1c; }

@media (forced-colors: active) {
  [aria-current] { border: 3px solid Highlight; color: ButtonText; forced-color-adjust: auto; }
}
