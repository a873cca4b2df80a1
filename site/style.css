@import "stet/look";

@palette { color: #f0b93c; gray: cool }

:root {
  --font-heading: "Iowan Old Style", "Palatino Linotype", Palatino, Georgia, serif;
  --ink: #0c1024;
  --night: #141a33;
  --cream: #fff6e2;
  --gold: #ffd366;
}

body { background: var(--ink); }

/* A country has a bright shade for its ribbon, and a deep one for its flag and sashes. */
.tint-red { --bright: #ff8070; --deep: #cf3630; }
.tint-blue { --bright: #6fb0ff; --deep: #2763c9; }
.tint-green { --bright: #93da62; --deep: #3a8a2e; }
.tint-violet { --bright: #b99aff; --deep: #7445c9; }
.tint-pink { --bright: #ff94d3; --deep: #d2408f; }
.tint-teal { --bright: #43dccb; --deep: #0c8f88; }

main {
  display: flex;
  flex-direction: column;
  max-width: 1440px;
  height: min(100dvh, 1000px);
  margin: 0 auto;
  background: var(--ink);
  color: var(--cream);
}

main > header { display: flex; gap: 0.4rem; align-items: center; padding: 0.4rem 1rem; }
h1 { margin: 0 auto 0 0; font-size: clamp(1rem, 4vw, 1.5rem); white-space: nowrap; }
h1 em { color: var(--gold); font-weight: 400; }

/* A notice fits in the header as it is, so that nothing moves. On a phone it takes the title's room. */
.notices { min-width: 0; color: #ffb4ad; font-size: 0.85rem; line-height: 1.1; }
.notices > * { display: flex; align-items: center; justify-content: space-between; }
.notices button { flex: none; padding-inline: 0.4rem; }

/* One that comes while a dialog is open would cover its buttons. It moves to the header afterward. */
dialog #notices { display: none; }

dialog { background: var(--night); color: var(--cream); }

/* The question about touring again keeps its yes away from the big button, however tall the window. */
main:has(#baton.again) .confirm { margin-top: min(15dvh, 20rem); }

/* The music stand holds the ribbons, and any paper that's laid over them. It asks for the paper's
   height, but gives way to the map and the controls, and the paper then scrolls. */
.stand {
  position: relative;
  display: grid;
  grid-template-rows: minmax(0, 1fr);
  flex: 1 1 min(16rem, 33dvh);
  min-height: 6rem;
  overflow: clip;
}

.stand:has(.paper) { flex-basis: auto; }

.paper {
  position: relative;
  display: grid;
  grid-auto-rows: max-content;
  gap: 0.45rem 1.2rem;
  place-self: center end;
  max-height: calc(100% - 1rem);
  margin: 0.5rem 1.5rem;
  padding: 0.8rem 1.3rem;
  overflow-y: auto;
  rotate: -0.6deg;

  /* A shadow along the foot says that there's more, until the first layer scrolls up to hide it. */
  background:
    linear-gradient(transparent, #f7efdc 50%) bottom / 100% 2.4rem no-repeat local,
    linear-gradient(transparent, #5b514099) bottom / 100% 1.2rem no-repeat,
    #f7efdc;
  scrollbar-color: #a89c82 transparent;
  color: #241a1a;
  font: 1rem / 1.35 var(--font-heading);
  box-shadow: 0 8px 30px #000a;
}

.paper p, .paper h2 { margin: 0; }
.paper h2 { font-weight: 700; line-height: 1.2; }

@media (width < 760px) {
  .notices { flex: 1; font-size: 0.75rem; line-height: 1; }
  header:has(.notices) h1 { position: absolute; clip-path: inset(50%); }
  .paper { place-self: center; margin-inline: 0.6rem; padding: 0.8rem 1rem; }
}

@media (width < 440px) {
  main > header { gap: 0; padding-right: 0.3rem; }
}

/* Here the stand is short, so it's given what the header can spare, and the print is small. */
@media ((width < 760px) and (height < 760px)) or (height < 520px) {
  main > header { padding-block: 0.1rem; }
  .paper { row-gap: 0.25rem; padding-block: 0.4rem; font-size: 0.9rem; }
}

@media (forced-colors: active) {
  .paper { border: 1px solid; }
}

@media (prefers-reduced-motion: reduce) {
  * { animation: none !important; }
}
