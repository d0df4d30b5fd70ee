h2 { outline: none; font: 700 1.5rem var(--font-heading); }
p { margin-block: 10px; color: inherit; }

figure {
  display: flex;
  align-items: center;
  gap: 18px;
  margin: 12px 0;
  padding: 14px 18px;
  border-radius: var(--radius);
  background: #2a1620;
}

figcaption { font: 1.15rem var(--font-heading); color: var(--paper); }
.example { display: flex; align-items: start; gap: 10px; }

.example span {
  display: grid;
  place-items: center;
  width: 28px;
  height: 28px;
  border-radius: 50%;
  background: var(--bone);
  font: 700 1rem var(--font-heading);
}

.example span:first-child { background: var(--teal); color: #fff; }
.example span:last-child { background: var(--brass); }

.breeds { display: grid; grid-template-columns: repeat(3, 1fr); gap: 8px; margin-block: 12px; }

.breed {
  display: grid;
  justify-items: center;
  gap: 2px;
  padding: 14px 4px;
  border: 1px solid var(--edge);
  border-radius: var(--radius);
  background: var(--bone);
}

.breed:hover { border-color: var(--teal); }
.breed b { font: 700 1.1rem var(--font-heading); }

/* A little chest, with a stripe for each rib. */
.sketch { --bead: 12px; display: flex; gap: calc(var(--bead) / 3); height: calc(5.5 * var(--bead)); }

.sketch i {
  width: var(--bead);
  height: calc(var(--length) * var(--bead));
  border-radius: 6px;
  background: linear-gradient(var(--teal) var(--bead), var(--edge) 0 calc(100% - var(--bead)), var(--brass) 0);
}

.own-word {
  display: grid;
  grid-template-columns: minmax(0, 1fr) auto;
  gap: 4px 8px;
  max-width: none;
  scroll-margin-block: 8px;
}

.own-word input { width: 100%; background: #fff; }
.own-word button { align-self: end; }

/* It keeps its room while it's empty, so that Start doesn't move from under a finger. */
.reason { grid-column: 1 / -1; min-height: 2lh; color: var(--red); font-size: 0.92rem; line-height: 1.25; }

/* On a phone that's on its side, New game trades height for width, so that it needs no scrolling. */
@media (min-width: 641px) and (max-height: 520px) {
  .new-game { width: 600px; max-width: none; padding-block: 14px; }
  .new-game p, .breeds { margin-block: 6px; }
  .new-game footer { margin-top: 4px; }
  .breed { grid-template-columns: auto auto; justify-content: center; gap: 0 10px; padding: 8px 4px; }
  .sketch { --bead: 8px; grid-row: span 2; }
  .reason { min-height: 1lh; }
}
