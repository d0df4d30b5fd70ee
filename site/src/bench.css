.bench { display: grid; gap: 12px; max-width: none; }
h2 { margin: 0; font: 1.35rem var(--font-heading); }
h2 b { margin-inline-start: 0.2em; letter-spacing: 0.12em; color: var(--teal); }

.places { display: grid; grid-auto-flow: column; grid-auto-columns: minmax(0, 1fr); gap: 8px; }
.place { display: grid; grid-template-rows: auto 1fr auto; gap: 8px; container-type: inline-size; }
label { position: relative; display: block; }

.need { display: grid; justify-items: center; gap: 2px; margin-bottom: 6px; }
.need small { font-size: 0.75rem; white-space: nowrap; }

.need b, .ending {
  display: grid;
  place-items: center;
  width: 40px;
  height: 40px;
  border-radius: 50%;
  font: 700 1.35rem var(--font-heading);
}

.need b { background: var(--teal); color: #fff; }
.ending { justify-self: center; border: 2px dashed var(--edge); }

.fits .ending {
  border: 2px solid var(--brass-dark);
  background: var(--brass);
  animation: pop 0.25s;
}

input {
  width: 100%;
  min-width: 0;
  padding-inline: 2px;
  text-align: center;
  font: 600 min(1.2rem, 20cqw) var(--font-heading);
  background: #fff;
}

input::placeholder { letter-spacing: 0.08em; }
.fits input { border-color: var(--teal); }
.hinted input { border-style: dashed; background: var(--hinted); }

/* It's pinned to the field's corner, so that it takes no room. */
.bulb {
  position: absolute;
  inset: auto 0 -6px auto;
  display: grid;
  place-items: center;
  width: 17px;
  height: 17px;
  border-radius: 50%;
  background: var(--ink);
  color: var(--brass);
}

.bulb :global(svg) { width: 12px; height: 12px; }

.basket { display: grid; align-content: start; gap: 4px; }

.choice {
  display: block;
  min-width: 0;
  height: 36px;
  padding: 0;
  border: 1px solid var(--edge);
  border-radius: 18px;
  background: var(--bone);
  font: min(1.2rem, 19cqw) var(--font-heading);
  text-align: center;
  white-space: nowrap;
  transition: background 0.15s, color 0.15s;
}

.choice b {
  padding: 0.1em 0.05em;
  border-radius: 0.25em;
  background: #fbdf98;
  color: var(--ink);
}

@media (hover: hover) { .choice:hover { border-color: var(--ink); } }

.choice[aria-pressed="true"] {
  border-color: var(--ink);
  background: var(--ink);
  color: var(--paper);
}

.choice[aria-pressed="true"] b { background: var(--brass); }

.message { min-height: 2.8em; margin: 0; line-height: 1.4; text-align: center; text-wrap: balance; }
footer { display: flex; flex-wrap: nowrap; gap: 8px; margin: 0; padding: 0; border: 0; }
footer button { flex: none; height: 46px; }

footer .exhale {
  flex: 1;
  background: var(--red);
  color: #fff;
  font: 700 1.1rem var(--font-heading);
}

footer .exhale:hover { background: #8f2824; }

/* On a small screen, the whole bench has to fit with the picture. */
@media (max-width: 640px), (max-height: 690px), (max-width: 860px) and (max-height: 800px) {
  .bench { gap: 6px; }
  h2 { position: absolute; clip-path: inset(50%); }
  .places, .place { gap: 5px; }
  .need { gap: 0; margin-bottom: 3px; }
  .need b, .ending { width: 34px; height: 34px; font-size: 1.2rem; }
  .basket { gap: 3px; }
  .choice { height: 34px; }
  .message { display: grid; place-content: center; font-size: 0.92rem; }
}

/* On a phone that's short, or on its side, the baskets give up what height they must. */
@media (max-width: 860px) and (max-height: 710px), (max-height: 560px) {
  .bench { gap: 4px; }
  .place { gap: 3px; }
  .need b, .ending { width: 26px; height: 26px; font-size: 1rem; }
  .need small { line-height: 1.2; }
  .basket { gap: 2px; }
  .choice { height: clamp(24px, (100dvh - 246px) / 5, 31px); }
  .message { min-height: 2.5em; line-height: 1.25; }
  input { height: 32px; min-height: 0; padding-block: 0; }
  footer button { height: 40px; min-height: 0; }
}

@media (min-width: 641px) and (max-height: 560px) {
  .need { display: flex; align-items: center; justify-content: center; gap: 3px; }
  .need b { flex: none; width: 22px; height: 22px; }
}
