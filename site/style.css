@import "stet/look";

@palette { color: #f0b93c; gray: cool }

:root {
  --font-heading: "Iowan Old Style", "Palatino Linotype", Palatino, Georgia, serif;
  --ink: #0c1024;
  --night: #141a33;
  --cream: #fff6e2;
  --gold: #ffd366;
}

body { background: var(--ink); }

/* A country has a bright shade for its ribbon, and a deep one for its flag and sashes. */
.tint-red { --bright: #ff8070; --deep: #cf3630; }
.tint-blue { --bright: #6fb0ff; --deep: #2763c9; }
.tint-green { --bright: #93da62; --deep: #3a8a2e; }
.tint-violet { --bright: #b99aff; --deep: #7445c9; }
.tint-pink { --bright: #ff94d3; --deep: #d2408f; }
.tint-teal { --bright: #43dccb; --deep: #0c8f88; }

main {
  display: flex;
  flex-direction: column;
  max-width: 1440px;
  min-height: min(100dvh, 1000px);
  margin: 0 auto;
  background: var(--ink);
  color: var(--cream);
}

main > header { display: flex; gap: 0.4rem; align-items: center; padding: 0.4rem 1rem; }
h1 { margin: 0 auto 0 0; font-size: clamp(1rem, 4vw, 1.5rem); white-space: nowrap; }
h1 em { color: var(--gold); font-weight: 400; }

/* The music stand holds the ribbons, and any paper that's laid over them. */
.stand { position: relative; display: grid; flex: 1; min-height: 17rem; }

@media (prefers-reduced-motion: reduce) {
  * { animation: none !important; }
}
