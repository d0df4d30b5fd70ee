.flier { animation: fly 2.15s calc(var(--place) * 50ms) ease-in-out both; }
.cloud { fill: #fffaf0; transform-origin: 930px 110px; animation: billow 2.2s ease-out both; }

/* A fraction of a run stops each animation while the word is in the air. */
.lingering :is(.flier, .cloud) { animation-iteration-count: 0.6; }

@keyframes fly {
  0% { translate: var(--tip); scale: 1.14; }
  16% { translate: 700px 320px; scale: 0.7; }
  24% { translate: 860px 290px; scale: 0.6; }
  32% { translate: 930px 120px; scale: 0.6; }
  44%, 76% { translate: var(--air); scale: 1.5; }
  100% { translate: var(--landing); scale: 1.14; }
}

@keyframes billow {
  0%, 28% { scale: 0.1; opacity: 0; }
  44%, 78% { scale: 1; opacity: 0.92; }
  100% { scale: 1.1; opacity: 0; }
}

.splutter { animation: splutter 1.1s calc(var(--place) * 30ms) ease-out both; }
.splutter circle { fill: #8d8794; }
.splutter text { fill: #221d28; font: 700 27px var(--font-heading); text-anchor: middle; }

@keyframes splutter {
  from { scale: 0.2; }
  60% { opacity: 1; }
  to {
    translate: calc(110px - var(--place) * 22px) calc(var(--place) * -62px - 20px);
    rotate: calc(var(--place) * 35deg - 60deg);
    opacity: 0;
  }
}

.snore {
  fill: none;
  stroke: var(--paper);
  stroke-width: 4;
  stroke-linecap: round;
  stroke-linejoin: round;
  opacity: 0;
  animation: snore 4.8s calc(var(--place) * -1.6s) linear infinite;
}

@keyframes snore {
  from { scale: 0.5; }
  30% { opacity: 0.9; }
  to { translate: 80px -150px; scale: 1.9; }
}
