.progress {
  display: flex;
  align-items: center;
  justify-content: space-between;
  gap: 12px;
  padding-inline: 4px;
  font-size: 0.85rem;
}

.run, .lanterns { display: flex; align-items: center; gap: 8px; }
.run { line-height: 1.1; }
.lanterns { gap: 5px; }

i {
  width: 17px;
  height: 24px;
  border: solid #8b7355;
  border-width: 3px 1px;
  border-radius: 45% / 40%;
  background: #e6d9bf;
  transition: background 0.6s, box-shadow 0.6s;
}

i.lit {
  border-color: var(--red);
  background: #ffb62e;
  box-shadow: 0 0 10px 2px rgb(255 182 46 / 0.7);
}

.depth { flex: none; gap: 3px; font-size: inherit; font-weight: 400; }
progress { --accent: var(--edge); width: 100%; height: 6px; }
