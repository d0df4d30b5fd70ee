.night {
  --zenith: #12132f;
  --midway: #23235a;
  --horizon: #45357a;
  --far: #2a2660;
  --near: #1d1a47;
  --ground: #191536;
  --dark: 1;
  --sun: 400px;
}

.twilight {
  --zenith: #181a45;
  --midway: #3a2f74;
  --horizon: #864a86;
  --far: #3d3070;
  --near: #282055;
  --ground: #221a42;
  --dark: 0.8;
  --sun: 400px;
}

.dawn {
  --zenith: #27306b;
  --midway: #77488a;
  --horizon: #ee8672;
  --far: #6a4480;
  --near: #442e66;
  --ground: #352450;
  --dark: 0.4;
  --sun: 60px;
}

.sunrise, .sunset {
  --zenith: #35548f;
  --midway: #e58c86;
  --horizon: #ffd68a;
  --far: #c07880;
  --near: #87516f;
  --ground: #5e3d58;
  --dark: 0;
  --sun: -20px;
}

.morning {
  --zenith: #2a6aa8;
  --midway: #86c2dd;
  --horizon: #fdf0c8;
  --far: #93bfa4;
  --near: #55916a;
  --ground: #7d6247;
  --dark: 0;
  --sun: -330px;
}

.woods { --far: #6fa48c; --near: #356b55; --ground: #554632; }
.dunes { --far: #ecd7a6; --near: #d9b87a; --ground: #a9824c; }
.shore { --ground: #a97c58; }

stop { transition: stop-color 2.5s; }
.zenith { stop-color: var(--zenith); }
.midway { stop-color: var(--midway); }
.horizon { stop-color: var(--horizon); }

.night-sky { opacity: var(--dark); transition: opacity 2.5s; }
.windows { opacity: max(var(--dark), 0.45); transition: opacity 2.5s; }
.stars { stroke: #fff6dc; stroke-width: 4; stroke-linecap: round; }
.stars.faint { stroke-width: 2.2; opacity: 0.7; }
.moon { fill: #fff0c4; }

.sun {
  fill: #fff1b8;
  stroke: rgb(255 236 170 / 0.35);
  stroke-width: 50;
  translate: 0 var(--sun);
  transition: translate 3s;
}

.land { animation: fade-in 1.2s; }
.far, .near, .ground { transition: fill 2.5s; }
.far { fill: var(--far); --lap: 100s; }
.near { fill: var(--near); --lap: 42s; }
.road { --lap: 19s; }
.ground { fill: var(--ground); }
.windows { fill: #f9c96a; fill-opacity: 0.75; }
.far .windows { fill-opacity: 0.3; }
.stones { stroke: rgb(255 255 255 / 0.12); stroke-width: 6; stroke-linecap: round; }
.mill { fill: #b9644c; }
.sails { fill: var(--bone); stroke: #6b4630; stroke-width: 3; animation: turn 14s linear infinite; }

.water { fill: #3f86a3; }
.sparkle, .surf { stroke: #ffe9b0; stroke-width: 6; stroke-linecap: round; }
.surf { stroke: rgb(255 255 255 / 0.5); animation: slide 90s linear infinite; }

/* The layers wait for her to get to her feet, and stop where they are when she does. */
.far, .near, .road { animation: slide var(--lap) 2s linear infinite paused; }
.land:not(.town *) > :is(.far, .near) { animation-delay: 0s; }
.moving :is(.far, .near, .road) { animation-play-state: running; }
@keyframes slide { to { translate: -1200px 0; } }
@keyframes turn { to { rotate: 360deg; } }

.trouser, .pole { fill: none; stroke: #120c1c; stroke-width: 6; stroke-linecap: round; }
.trouser { transform-origin: 0 -22px; rotate: 10deg; }
.trouser.other { rotate: -10deg; }
.pole { stroke: #c9a36b; stroke-width: 2.5; }
.lantern { fill: #ffd66e; stroke: rgb(255 214 110 / 0.3); stroke-width: 14; }
.coat { fill: #d0413a; }
.face { fill: #e8b992; }
.hat { fill: #120c1c; }

.marching .trouser {
  animation: step 0.45s calc(var(--place) * -0.2s) ease-in-out infinite alternate;
}

.marching .trouser.other { animation-direction: alternate-reverse; }
@keyframes step { from { rotate: -26deg; } to { rotate: 26deg; } }
