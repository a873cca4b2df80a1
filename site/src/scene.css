/* The scene gives up its room first, so that the ribbons and the button stay on the screen. */
.scene { position: relative; flex: 0 1000000 min(29dvh, 290px, 36vw); min-height: 96px; }
svg { position: absolute; width: 100%; height: 100%; }

@media (height < 520px) {
  .scene { display: none; }
}

.hoisted { animation: hoist 0.7s ease-out; }
@keyframes hoist { from { translate: 0 140px; } }

.confetti { transform-box: fill-box; transform-origin: center; animation: fall 2.6s linear 3; }
@keyframes fall { to { translate: 30px 290px; rotate: 620deg; } }

.remark {
  position: absolute;
  top: 7%;
  left: calc(50% + min(6vw, 70px));
  margin: 0 0.4rem 0 0;
  padding: 0.35em 0.8em;
  border-radius: 1em;
  background: white;
  color: #241a1a;
  font: italic clamp(0.75rem, 2vw, 1.15rem) var(--font-heading);
  filter: drop-shadow(0 2px 4px #0006);
  animation: pop 0.25s cubic-bezier(0.2, 1.6, 0.5, 1);
}

.remark::after {
  content: "";
  position: absolute;
  top: calc(100% - 1px);
  left: min(2.4em, 50%);
  border: solid transparent;
  border-width: 0.8em 0.7em 0 0;
  border-top-color: white;
}

@keyframes pop { from { scale: 0.4; } }

.strip { display: flex; flex: none; }

.caption {
  flex: 1;
  margin: 0;
  padding: 0.35rem 0.5rem;
  text-align: center;
  font: 1rem / 1.3 var(--font-heading);
}

strong { color: var(--gold); }
.rough { color: #ff8f8f; }

/* There's always room for two lines, so that the ribbons don't jump. */
@media (width < 760px) {
  .caption { height: 2.6rem; padding-block: 0; align-content: center; font-size: 0.85rem; }
}
