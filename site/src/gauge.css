#gauge {
  position: absolute;
  inset: 5% 0 5% auto;
  width: 3.9rem;
  font-size: 0.75rem;
  font-variant-numeric: lining-nums;
  line-height: 1;
  text-shadow: 0 0 3px #000;
}

/* The shade keeps the scale readable in full sun. */
#gauge::before {
  content: "";
  position: absolute;
  inset: -6% 0 -6% -1.5rem;
  background: linear-gradient(to right, transparent, #0e0d0c73 45%, #0e0d0ca6);
}

span { position: absolute; white-space: nowrap; }

.octave { right: 0; display: flex; align-items: center; gap: 0.3rem; translate: 0 50%; }
.octave::after { content: ""; width: 0.5rem; border-top: 1px solid; }

.register { left: 0.35rem; font-size: 0.9rem; font-style: italic; writing-mode: vertical-rl; rotate: 180deg; }

.needle {
  right: 0;
  width: 220%;
  height: 2px;
  background: linear-gradient(to right, transparent, var(--lantern) 70%, transparent 74%);
  translate: 0 50%;
}

.needle::after {
  content: "";
  position: absolute;
  inset: -4px 26% auto auto;
  width: 10px;
  height: 10px;
  background: var(--lantern);
  box-shadow: 0 0 0.6rem var(--lantern);
  rotate: 45deg;
}

@container (max-width: 720px) or (max-height: 420px) {
  #gauge { width: 1.5rem; font-size: 0.65rem; }
  .register { display: none; }
  .needle { right: 1rem; }
}
