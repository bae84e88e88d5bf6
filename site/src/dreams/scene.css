.canvas { container-type: inline-size }

.scene {
  display: block;
  width: 100%;
  border-radius: 3.5% / 7%;
}

text {
  fill: var(--paper);
  font: 700 16px var(--font-heading);
  letter-spacing: .18em;
  text-anchor: middle;
}

/* Type shrinks with the picture, which is 800 units wide. These keep it at 11 pixels or more. */
@container (max-width: 560px) { text { font-size: 22px; letter-spacing: .12em } }
@container (max-width: 410px) { text { font-size: 28px; letter-spacing: .04em } }
@container (max-width: 320px) { text { font-size: 33px; letter-spacing: 0 } }

.aurora { fill: none; stroke-width: 44; opacity: .6; filter: blur(15px) }
.star { fill: #fff6dc; animation: twinkle 4s ease-in-out infinite }
.figment { animation: bob 6s ease-in-out infinite }
.sailing { animation: sail 9s ease-in-out infinite }
.star, .figment, .sailing { animation-play-state: var(--dream-motion, running) }

@keyframes twinkle { 50% { opacity: .2 } }
@keyframes bob { 50% { transform: translateY(-5px) } }
@keyframes sail { 50% { transform: translate(12px, -10px) } }
