#gauge {
  position: absolute;
  inset: 5% 0 5% auto;
  width: 3.6rem;
  font-size: 0.75rem;
  font-variant-numeric: lining-nums;
  line-height: 1;
  text-shadow: 0 0 3px #000;
  cursor: ns-resize;
}

/* The shade keeps the scale readable in full sun. */
#gauge::before {
  content: "";
  position: absolute;
  inset: -6% 0 -6% 0;
  background: #0e0d0cbf;
}

span { position: absolute; white-space: nowrap; }

.octave { right: 0; display: flex; align-items: center; gap: 0.35rem; translate: 0 50%; }
.octave::after { content: ""; width: 0.5rem; border-top: 1px solid; }

.register { left: 0.35rem; font-size: 0.9rem; font-style: italic; writing-mode: vertical-rl; rotate: 180deg; }

.needle {
  right: 0;
  border: 0.55rem solid transparent;
  border-right: 0.75rem solid var(--lantern);
  filter: drop-shadow(0 0 0.3rem var(--lantern));
  translate: 0 50%;
}

.level { right: 0; bottom: 0; width: 3px; background: var(--lantern); }

/* The last pilgrim takes no notice of the pace. */
#gauge.is-over { opacity: 0; visibility: hidden; transition: opacity 2s, visibility 2s; }

@container (max-width: 720px) or (max-height: 420px) {
  #gauge { width: 1.6rem; font-size: 0.62rem; }
  .octave { gap: 0.2rem; }
  .octave::after { width: 0.25rem; }
  .needle { border-right-width: 0.45rem; }
  .register { display: none; }
}
