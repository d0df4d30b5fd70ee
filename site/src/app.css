.theater {
  position: relative;
  display: grid;
  grid-template: "marquee desk" auto "scene desk" minmax(0, 1fr) / minmax(0, 1fr) clamp(420px, 38vw, 560px);
  height: 100dvh;
  overflow: clip;
  background: #1b1c40;
}

.marquee {
  grid-area: marquee;
  z-index: 1;
  display: flex;
  flex-wrap: wrap;
  gap: 8px 12px;
  align-items: start;
  padding: 20px 8px 0 28px;
  color: var(--paper);
}

/* The title gives way as far as its longest word, and then the buttons go below it. */
hgroup { flex: 1 1 0; min-width: min-content; }

h1 {
  margin: 0;
  font-size: clamp(1.2rem, 2.6vw, 2.4rem);
  font-weight: 700;
  line-height: 1.15;
  color: inherit;
}

.marquee p { margin: 2px 0 0; font: italic 1.05rem var(--font-heading); color: inherit; }

.tools { display: flex; gap: 6px; }

.tools button {
  padding-inline: 10px;
  border: 1px solid rgb(255 255 255 / 0.35);
  border-radius: 20px;
  background: rgb(24 26 66 / 0.85);
  color: var(--paper);
}

.tools button:hover { background: #3a3672; }
.tools button:focus-visible { outline-color: var(--brass); }
.theater :global(dialog) { background: var(--paper); color: var(--ink); }

@media (max-height: 520px) { .marquee p { display: none; } }
@media (max-width: 1300px) { .tools span:not(.lasting) { display: none; } }
@media (max-width: 1000px) { .tools span { display: none; } }

.theater > :global(.scene) { grid-area: scene; width: 100%; height: 100%; overflow: visible; }

.notices {
  grid-area: scene;
  z-index: 1;
  place-self: start center;
  display: grid;
  justify-items: center;
  gap: 4px;
  max-height: calc(100% - 8px);
  margin: 4px 8px;
  overflow-y: auto;
}

.notice {
  display: flex;
  align-items: center;
  padding-inline-start: 14px;
  border: 1px solid var(--brass-dark);
  border-radius: 16px;
  background: var(--brass-pale);
  color: var(--ink);
  font-size: 0.92rem;
  text-wrap: balance;
}

.notice .plain { display: grid; flex: none; place-items: center; width: 36px; height: 28px; }
.no-way-on { flex-wrap: wrap; justify-content: center; gap: 4px 8px; padding: 4px 4px 4px 10px; }

.desk {
  grid-area: desk;
  z-index: 1;
  display: grid;
  gap: 14px;
  align-self: center;
  max-height: calc(100% - 32px);
  margin: 16px 20px 16px 8px;
  padding: 18px 20px;
  overflow-y: auto;
  border-radius: 18px;
  background: var(--paper);
  color: var(--ink);
  box-shadow: 0 0 0 3px var(--brass-dark), 0 18px 50px rgb(10 5 30 / 0.45);
}

@media (min-width: 641px) and (max-height: 560px) {
  .desk { gap: 4px; max-height: calc(100% - 12px); margin: 6px 10px 6px 8px; padding: 5px 8px; }
}

/* The picture gets the height that's left by the rest, which is the marquee and the bench. */
.theater { --rest: 672px; }
@media (max-width: 640px), (max-height: 800px) { .theater { --rest: 554px; } }
@media (max-width: 860px) and (max-height: 710px) { .theater { --rest: 490px; } }

@media (max-width: 860px) and (orientation: portrait), (max-width: 640px) {
  .theater {
    grid-template: "marquee" auto "scene" clamp(150px, 100dvh - var(--rest), min(72vw, 42dvh)) "desk" 1fr / minmax(0, 1fr);
    height: auto;
    min-height: 100dvh;
  }

  .marquee { align-items: center; gap: 2px 8px; padding: 4px 6px 0 14px; }
  .marquee p { display: none; }

  .desk {
    align-self: stretch;
    align-content: start;
    gap: 10px;
    max-height: none;
    margin: 0;
    padding: 12px max(8px, 50vw - 290px) 20px;
    overflow: visible;
    border-radius: 16px 16px 0 0;
  }
}
