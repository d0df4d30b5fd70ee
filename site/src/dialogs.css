h2 { outline: none; font: 700 1.5rem var(--font-heading); }
p { margin-block: 10px; color: inherit; }

figure {
  display: flex;
  align-items: center;
  gap: 18px;
  margin: 12px 0;
  padding: 14px 18px;
  border-radius: var(--radius);
  background: #2a1620;
}

figcaption { font: 1.15rem var(--font-heading); color: var(--paper); }
.example { display: flex; align-items: start; gap: 10px; }

.example span {
  display: grid;
  place-items: center;
  width: 28px;
  height: 28px;
  border-radius: 50%;
  background: var(--bone);
  font: 700 1rem var(--font-heading);
}

.example span:first-child { background: var(--teal); color: #fff; }
.example span:last-child { background: var(--brass); }

.breeds { display: grid; grid-template-columns: repeat(3, 1fr); gap: 8px; margin-block: 12px; }

.breed {
  display: grid;
  justify-items: center;
  gap: 2px;
  padding: 14px 4px;
  border: 1px solid var(--edge);
  border-radius: var(--radius);
  background: var(--bone);
}

.breed:hover { border-color: var(--teal); }
.breed b { font: 700 1.1rem var(--font-heading); }

/* A little chest, with a stripe for each rib. */
.sketch { display: flex; gap: 4px; height: 66px; }

.sketch i {
  width: 12px;
  height: calc(var(--length) * 12px);
  border-radius: 6px;
  background: linear-gradient(var(--teal) 12px, var(--edge) 0 calc(100% - 12px), var(--brass) 0);
}

.own-word {
  display: grid;
  grid-template-columns: minmax(0, 1fr) auto;
  align-items: end;
  gap: 4px 8px;
  max-width: none;
}

.own-word input { width: 100%; background: #fff; }

/* It keeps its room while it's empty, so that Start doesn't move from under a finger. */
.reason { grid-column: 1 / -1; min-height: 2lh; color: var(--red); font-size: 0.92rem; line-height: 1.25; }
