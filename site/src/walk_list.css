h2 { font: 700 1.5rem var(--font-heading); }
p { margin-block: 6px 10px; color: inherit; }

.record { display: flex; justify-content: space-evenly; gap: 8px; margin: 0; }
.record div { display: flex; align-items: baseline; gap: 8px; }
dd { margin: 0; font: 700 1.5rem var(--font-heading); color: var(--teal); }

.dates { display: grid; gap: 4px; margin: 10px 0; padding: 0; list-style: none; }
.dates li { margin: 0; }

.dates button {
  display: flex;
  align-items: center;
  justify-content: space-between;
  gap: 8px;
  width: 100%;
  padding: 3px 10px;
  border: 1px solid var(--edge);
  border-radius: var(--radius);
  background: var(--bone);
  line-height: 1.2;
  text-align: start;
}

.dates button:hover { border-color: var(--teal); }
.dates button[aria-current] { border-color: var(--teal); box-shadow: inset 4px 0 var(--teal); }
.dates b { display: block; font: 700 1.05rem/1.2 var(--font-heading); }
.dates small { white-space: nowrap; }
.standing { font-size: 0.8rem; text-align: end; text-wrap: balance; }
