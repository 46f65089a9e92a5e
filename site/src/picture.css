.picture, canvas, .tinted, .film {
  position: absolute;
  inset: 0;
  width: 100%;
  height: 100%;
  overflow: hidden;
}

/* People and timber are painted in full color, which the gloom then drains. */
.tinted { filter: grayscale(calc(0.9 * var(--gloom) * var(--gloom))); }

/* The old film's dark corners, grain and flicker all fade as the sun comes out. */
.film {
  background: radial-gradient(ellipse at 50% 48%, transparent 50%, #0009 100%);
  opacity: var(--gloom);
}

.film::before, .film::after { content: ""; position: absolute; }

.film::before {
  inset: -120px;
  background: url(./grain.svg);
  opacity: 0.2;
  animation: grain 0.42s step-end infinite;
}

/* The flicker is kept to a few percent, so that it's never a flash. */
.film::after {
  inset: 0;
  background: #000;
  opacity: 0;
  animation: flicker 1.3s step-end infinite;
}

@keyframes grain {
  20% { transform: translate(-83px, 41px); }
  40% { transform: translate(57px, -97px); }
  60% { transform: translate(-29px, -61px); }
  80% { transform: translate(101px, 73px); }
}

@keyframes flicker {
  7%, 44%, 79% { opacity: 0.05; }
  15%, 58%, 93% { opacity: 0.015; }
  27%, 66% { opacity: 0.035; }
  35%, 72%, 86% { opacity: 0; }
}

@media (prefers-reduced-motion: reduce) {
  .film::before, .film::after { animation: none; }
}
