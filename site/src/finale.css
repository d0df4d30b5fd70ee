.finale { display: grid; gap: 14px; text-align: center; animation: fade-in 0.8s; }
h2 { margin: 6px 0 0; outline: none; font: 700 1.9rem var(--font-heading); color: var(--red); }
.epilogue { margin: 0; text-wrap: balance; }
.score { margin: 0; font: 700 1.4rem/1.1 var(--font-heading); color: var(--teal); }

.tally { display: grid; grid-template-columns: repeat(4, 1fr); gap: 6px; margin: 0; }

.tally div {
  display: flex;
  flex-direction: column-reverse;
  justify-content: start;
  padding: 8px 2px;
  border: 1px solid var(--edge);
  border-radius: var(--radius);
  background: var(--bone);
}

dt { font-size: 0.8rem; }
dd { margin: 0; font: 700 1.7rem var(--font-heading); }

.buttons { display: flex; gap: 8px; }
.buttons :global(button) { flex: 1; height: 44px; }
