.puppet { --outline: #3d2317; --timber: #cf9a5f; stroke-linecap: round; stroke-linejoin: round; }
.far { --timber: #96683f; }
.head { --timber: #deae74; }

.wood, .cloth, .paint, .leather, .ivory, .brass { stroke: var(--outline); stroke-width: 4; }
.wood { fill: var(--timber); }
.cloth, .pennant { fill: var(--red); }
.paint { fill: var(--teal); }
.leather { fill: #a9653f; }
.ivory { fill: var(--bone); stroke-width: 3; }
.brass { fill: var(--brass); stroke-width: 3; }
.lamp { fill: #ffe9a8; stroke: rgb(255 214 110 / 0.3); stroke-width: 16; }
.pupil { fill: #2a1620; }
.glint { fill: #fff; }
.shadow { fill: rgb(20 10 30 / 0.3); }

.seam, .slot, .lashes, .post, .rope, .band, .rivets, .stitches, .string { fill: none; stroke: var(--outline); }
.seam { stroke-width: 2.5; opacity: 0.35; }
.slot, .lashes { stroke-width: 3.5; }
.post { stroke: var(--brass-dark); stroke-width: 6; }
.rope { stroke: #96683f; stroke-width: 11; }
.band { stroke: var(--teal); stroke-width: 14; stroke-linecap: butt; }
.rivets { stroke: var(--brass); stroke-width: 6; stroke-dasharray: 0 20; }
.stitches { stroke: var(--brass-pale); stroke-width: 2.5; stroke-dasharray: 7 9; }
.string { stroke: url(#fading); stroke-width: 2.5; }

/* She sleeps on her belly, with her legs folded. */
.frame, .thigh, .shin { transition: translate 2s ease-in-out, rotate 2s ease-in-out; }
.head, .joint { transition: rotate 0.7s ease-in-out; }
.lying .frame { translate: 0 165px; }
.lying .thigh { rotate: -59deg; }
.lying .fore .shin { rotate: -31deg; }
.lying .hind .shin { rotate: 149deg; }

.open-eye { scale: 1 var(--eye, 0); transition: scale 0.8s; }
.shut-eye { opacity: calc(1 - 3 * var(--eye, 0)); transition: opacity 0.4s; }
