.puppet { --outline: #3d2317; stroke-linecap: round; stroke-linejoin: round; }
.calf { --timber: #a9b3bd; --shaded: #76808f; --pale: #bfc8cf; --leather: #d79a9a; }
.elephant { --timber: #cf9a5f; --shaded: #96683f; --pale: #deae74; --leather: #a9653f; }
.mammoth { --timber: #9c6240; --shaded: #6d412b; --pale: #b2754c; --leather: #74412a; }
.far { --timber: var(--shaded); }
.head { --timber: var(--pale); }

.wood, .cloth, .paint, .leather, .ivory, .brass { stroke: var(--outline); stroke-width: 4; }
.wood { fill: var(--timber); }
.cloth, .pennant { fill: var(--red); }
.paint { fill: var(--teal); }
.leather { fill: var(--leather); }
.ivory { fill: var(--bone); stroke-width: 3; }
.brass { fill: var(--brass); stroke-width: 3; }
.lamp { fill: #ffe9a8; stroke: rgb(255 214 110 / 0.3); stroke-width: 16; }
.pupil { fill: #2a1620; }
.glint { fill: #fff; }
.shadow { fill: rgb(20 10 30 / 0.3); }

.seam, .slot, .lashes, .post, .rope, .band, .rivets, .stitches, .string {
  fill: none;
  stroke: var(--outline);
}

.seam { stroke-width: 2.5; opacity: 0.35; }
.slot, .lashes { stroke-width: 3.5; }
.post { stroke: var(--brass-dark); stroke-width: 6; }
.rope { stroke: var(--shaded); stroke-width: 11; }
.band { stroke: var(--teal); stroke-width: 14; stroke-linecap: butt; }
.rivets { stroke: var(--brass); stroke-width: 6; stroke-dasharray: 0 20; }
.stitches { stroke: var(--brass-pale); stroke-width: 2.5; stroke-dasharray: 7 9; }
.string { stroke: url(#fading); stroke-width: 2.5; }

/* She sleeps on her belly, with her legs folded. */
.frame, .thigh, .shin { transition: translate 2s ease-in-out, rotate 2s ease-in-out; }
.head, .joint { transition: rotate 0.7s ease-in-out; }
.lying .frame { translate: 0 165px; }
.lying .thigh { rotate: -59deg; }
.lying .fore .shin { rotate: -31deg; }
.lying .hind .shin { rotate: 149deg; }

.open-eye { scale: 1 var(--eye, 0); transition: scale 0.8s; }
.shut-eye { opacity: calc(1 - 3 * var(--eye, 0)); transition: opacity 0.4s; }

/* No keyframes here may use `transform`. In Chromium, animating that on an SVG group drops the
   group's own `translate` and `rotate`, which hold her pose.
   site/test/live_puppet.py watches for that. */

/* She breathes all the time, and swells as her ribs go in. */
.barrel {
  transform-origin: 352px 564px;
  scale: calc(1 + 0.03 * var(--fullness));
  transition: scale 0.6s;
}

.lying .frame {
  transform-origin: 352px 564px;
  animation: breathe 2.4s ease-in-out infinite alternate;
}

@keyframes breathe { to { scale: 1.004 1.016; } }

.stirring .ear { animation: flap 1.7s ease-in-out infinite alternate; }
.stirring .tail, .pennant { animation: swish 1.3s ease-in-out infinite alternate; }

.stirring .joint {
  animation: curl 1.9s ease-in-out infinite alternate;
  animation-composition: add;
}

.pennant { animation-name: flutter; animation-duration: 0.7s; }
@keyframes flap { to { scale: 0.84 1; rotate: -3deg; } }
@keyframes swish { to { rotate: 13deg; } }
@keyframes curl { to { rotate: -2.2deg; } }
@keyframes flutter { to { scale: 0.75 1; } }

.coughing { animation: cough 0.22s 3; }
@keyframes cough { 40% { translate: 9px -5px; } }

/* Her legs move a quarter of a stride apart, as a real elephant's do, once she's had time to rise. */
.hind.near { --beat: 0; }
.fore.near { --beat: 1; }
.hind.far { --beat: 2; }
.fore.far { --beat: 3; }
.walking .thigh { animation: stride 3.2s calc(2s + var(--beat) * 0.8s) linear infinite; }
.walking .shin { animation: knee 3.2s calc(2s + var(--beat) * 0.8s) ease-in-out infinite; }
.walking .frame { animation: bob 0.8s 2s ease-in-out infinite alternate; }

.walking .head {
  animation: nod 1.6s 2s ease-in-out infinite alternate;
  animation-composition: add;
}

@keyframes stride { 30% { rotate: 14deg; } 56% { rotate: -21deg; } 70% { rotate: -14deg; } }
@keyframes knee { 28%, 70% { rotate: 0deg; } 48% { rotate: 42deg; } }
@keyframes bob { to { translate: 0 6px; } }
@keyframes nod { to { rotate: 2.5deg; } }
