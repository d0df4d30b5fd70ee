/* The old ribs fade, and the new ones wait for their first letters to land. */
.spent { animation: fade-out 0.5s both; }
.arriving { animation: fade-in 0.6s 0.5s both; }
.arriving :global(.bead.first) { animation: fade-in 0.15s 2.2s both; }
