.playbill {
  flex-basis: 100%;
  display: flex;
  flex-wrap: wrap;
  align-items: center;
  gap: 2px 8px;
  min-height: 24px;
  white-space: nowrap;
}

/* The sky behind it may be night or day. */
.playbill > * {
  padding: 0 10px;
  border-radius: 16px;
  background: rgb(24 26 66 / 0.85);
  box-shadow: inset 0 0 0 1px rgb(255 255 255 / 0.2);
  color: var(--paper);
  font: 1rem/32px var(--font-sans);
}

.playbill > .score { color: var(--brass); font-weight: 700; }
.playbill > button { height: auto; min-height: 0; text-decoration: underline; }
.playbill > button:hover { background: #3a3672; }
.playbill > button:focus-visible { outline-color: var(--brass); }

@media (max-width: 1000px), (max-height: 520px) {
  .playbill { column-gap: 4px; }
  .playbill > * { padding-inline: 6px; font-size: 0.8rem; line-height: 24px; }
}
