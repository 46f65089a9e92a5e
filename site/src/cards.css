.cards {
  position: absolute;
  inset: 4cqh 2rem auto;
  display: grid;
  justify-content: center;
  font-size: clamp(0.8rem, 2.4cqmin, 1.4rem);
  pointer-events: none;
}

@container (max-width: 720px) {
  .cards { font-size: 0.75rem; }
  .title-card h2 { font-size: 1.3em; }
}

.title-card {
  position: relative;
  padding: 1.45em min(3.2em, 6cqw) 1.55em;
  background: #0e0d0ce6;
  text-align: center;
  animation: appear 0.9s both;
}

.title-card::before {
  content: "";
  position: absolute;
  inset: 0.45em;
  border: 3px double var(--faded);
}

.title-card::after {
  content: "";
  position: absolute;
  inset: auto auto calc(0.2em + 1px) calc(50% - 0.25em);
  width: 0.5em;
  height: 0.5em;
  background: var(--ivory);
  rotate: 45deg;
}

.opening { padding-block: 1.8em 2em; }
.passing { animation: pass 7s both; }

h1, h2, p { margin: 0; font-weight: normal; line-height: 1.35; text-wrap: balance; }

h1 {
  margin-bottom: 0.35em;
  font-size: 2.3em;
  letter-spacing: 0.1em;
  line-height: 1.15;
  text-transform: uppercase;
}

h2 { font-size: 1.5em; letter-spacing: 0.03em; }
p { color: #d0c7b4; font-size: 1.05em; font-style: italic; }

/* As the picture gets shorter, the cards make room for the buttons below them. */
@container (max-height: 260px) or ((max-width: 480px) and (max-height: 350px)) {
  .opening { padding-block: 1.2em; }
  .opening h1 { margin: 0; font-size: 1.3em; }
  .opening p { display: none; }
}

@container (max-height: 210px) {
  .above-buttons .title-card { padding-block: 1em; }
  .above-buttons p { display: none; }
}

@container (max-height: 115px) {
  .above-buttons { display: none; }
}

@keyframes appear { from { opacity: 0; } }

@keyframes pass {
  from, to { opacity: 0; }
  12%, 80% { opacity: 1; }
}
