@import "stet/look";

@palette { color: #17696b; gray: warm }

:root {
  --font-heading: "Iowan Old Style", "Palatino Linotype", Palatino, Georgia, "Liberation Serif", serif;
  --font-size: 15px;
  --radius: 10px;

  --secondary: light-dark(#f5e9ce, #35211a);
  --accent: light-dark(#faf0da, #2a1620);
  --ink: #35211a;
  --paper: #fbf3e2;
  --bone: #fffaf0;
  --edge: #d9c5a0;
  --teal: #17696b;
  --red: #a8322d;
  --brass: #f6c453;
  --brass-pale: #fbe7b2;
  --brass-dark: #a8741c;
  --hinted: #e9e6e2;
}

body { margin: 0; background: var(--paper); color: var(--ink); }

@keyframes pop { from { scale: 0.4; opacity: 0; } }
@keyframes fade-in { from { opacity: 0; } }
@keyframes fade-out { to { opacity: 0; } }

@media (prefers-reduced-motion: reduce) {
  *, ::before {
    animation-duration: 0s !important;
    animation-delay: 0s !important;
    transition: none !important;
  }
}
