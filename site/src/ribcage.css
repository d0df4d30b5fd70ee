path { stroke-linecap: round; stroke-linejoin: round; }

.fold, .hollow { transition: d 1.2s ease-in-out; }
.fold { fill: #a8322d; stroke: #5c1a1c; stroke-width: 2; }
.fold.dark { fill: #8a2627; }
.fold:first-of-type { stroke: var(--outline); stroke-width: 5; }
.hollow { fill: #2a1620; stroke: var(--brass-dark); stroke-width: 6; }

.spine { fill: none; stroke: #0f4d50; stroke-width: 20; }
.breastbone { fill: none; stroke: var(--brass); stroke-width: 4; stroke-dasharray: 1 9; }
.bone { fill: none; stroke: #4a2f35; stroke-width: 10; transition: stroke 0.3s, stroke-width 0.3s; }
.fits .bone { stroke: #dcc9a2; stroke-width: 30; }

.bead circle { fill: #c9b79a; stroke: #2a1620; stroke-width: 2; }
.bead text { fill: var(--ink); font: 700 25px var(--font-heading); text-anchor: middle; }
.bead circle, .bead text { transition: all 0.25s calc(var(--order, 0) * 35ms); }
.fits .bead circle { fill: var(--bone); stroke: #dcc9a2; }

.bead.blank circle { fill: #3a232b; stroke: #8b6a62; scale: 0.72; }
.bead.blank text { opacity: 0; }
.bead.blank.last circle { stroke: var(--brass); stroke-width: 3; scale: 0.95; }
.fits .bead.last circle { fill: var(--brass); stroke: var(--brass-dark); scale: 1.14; }

.rib .bead.first circle { fill: var(--teal); stroke: #8fd3cb; scale: 1.14; }
.rib .bead.first text { fill: #fff; }

.bead.loose circle { fill: var(--brass); stroke: var(--brass-dark); }
