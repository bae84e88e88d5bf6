.monster {
  display: block;
  height: 100%;
  max-width: 100%;
  margin-inline: auto;
  transform-origin: bottom;
  stroke-linecap: round;
  stroke-linejoin: round;
  animation: loom 4.2s ease-in-out infinite;
}

.brows { fill: none; stroke: var(--ink); stroke-width: 4 }
.cross .brows { stroke-width: 7 }
.mouth { fill: var(--ink); stroke: var(--ink); stroke-width: 2 }
.spiral { fill: none; stroke: var(--ink); stroke-width: 2 }
.cheeks { stroke: var(--rose); stroke-width: 9; opacity: 0; transition: opacity .3s }
.hopeful .cheeks { opacity: .8 }

.eye {
  transform-origin: 0 74px;
  animation: blink 6s infinite;
  animation-delay: inherit;
}

@keyframes loom {
  50% { transform: scale(.98, 1.04) skewX(-1.5deg) }
}

@keyframes blink {
  0%, 95%, 100% { transform: none }
  97.5% { transform: scaleY(.1) }
}
