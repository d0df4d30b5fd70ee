.logbook {
  margin: 0;
  padding: 10px 4px 0;
  border: 0;
  border-top: 1px solid var(--edge);
  font-family: var(--font-heading);
}

summary { padding: 0; font-size: 0.85rem; font-weight: 600; letter-spacing: 0.03em; }
ol { display: grid; gap: 3px; margin: 8px 0; padding: 0; list-style: none; }

li {
  display: grid;
  grid-template-columns: 4.2em 1fr 4.2em;
  align-items: baseline;
  gap: 6px;
  margin: 0;
}

b { font-size: 0.85rem; text-align: end; color: #85560c; }
b.old { text-align: start; color: var(--teal); }
.ribs { display: flex; flex-wrap: wrap; justify-content: center; gap: 0 0.55em; }
.entry { display: grid; justify-items: center; line-height: 1.25; }
.worth { font: 0.7rem/1.3 var(--font-sans); }
.hinted { padding-inline: 0.5em; border-radius: 0.6em; background: var(--hinted); }
.own { padding-inline: 0.25em; border-radius: 0.3em; background: var(--brass); }
summary::after { flex: none; }
