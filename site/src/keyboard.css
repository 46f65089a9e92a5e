.keyboard {
  display: grid;
  gap: 0.6rem;
  padding: 0 4% 0.7rem;
  font-variant-numeric: lining-nums tabular-nums;
}

.keys {
  display: grid;
  grid-template-columns: repeat(8, minmax(0, 1fr));
  touch-action: none;
}

.key {
  display: grid;
  grid-template-columns: minmax(0, 1fr) auto minmax(0, 1fr);
  place-items: center;
  gap: 0;
  min-width: 0;
  height: 3.1rem;
  margin: 0 2px;
  padding: 0;
  border-top: none;
  border-radius: 0 0 7px 7px;
  transition: none;
}

.key[aria-pressed="false"] { background: linear-gradient(#15120f, #2a231b); }
.key[aria-pressed="true"] { box-shadow: 0 0 1.4rem #f2c66d66; }

/* The loop's keys are outlined where the player's are filled, so it isn't only the color that differs. */
.key.is-looped { background: #16283a; color: var(--moonlight); box-shadow: inset 0 0 0 2px var(--moonlight); }

.letter { font-size: 1.45rem; line-height: 1; }
.ratio, .rate { font-size: 0.8rem; line-height: 1; opacity: 0.75; }
.rate::after { content: "/s"; }

.bar {
  display: flex;
  flex-wrap: wrap;
  align-items: center;
  justify-content: space-between;
  gap: 0.5rem 1rem;
  padding: 0 2px;
}

.tally { display: flex; margin: 0; gap: 0.8rem; }
.tally div { display: flex; align-items: baseline; gap: 0.55rem; }
.tally dd { min-width: 4.3em; margin: 0; font-size: 1.25rem; }

.tally dt {
  color: var(--faded);
  font-size: 0.72rem;
  font-weight: normal;
  letter-spacing: 0.16em;
  text-transform: uppercase;
}

.buttons { display: flex; gap: 0.4rem; margin-left: auto; }
.buttons button { font-size: 0.9rem; }

/* Its room is kept, or the bar could wrap as it appears, and move the gauge under a finger. */
.held-pace { display: grid; width: 4.4rem; }
.buttons .held-pace button { min-width: 0; padding-inline: 0; border-color: var(--lantern); color: var(--lantern); font-size: 0.8rem; }

.silent { margin: 0; color: var(--faded); font-size: 0.85rem; text-align: center; }

@media (max-width: 1400px) {
  .tally div { flex-direction: column; align-items: center; gap: 0; line-height: 1.2; }
  .tally dd { text-align: center; }
}

@media (max-width: 1000px) {
  .key { grid-template-columns: minmax(0, 1fr); height: 4.3rem; padding: 0.2rem 0; }
}

@media (max-width: 720px) {
  .key { margin: 0 1px; }
  .ratio, .rate { font-size: 0.7rem; }
  .tally { flex: auto; justify-content: space-around; gap: 0; }
  .buttons { width: 100%; }
  .buttons button { flex: auto; padding-inline: 0.3rem; }
  .held-pace:not(:has(button)) { display: none; }
}

@media (max-height: 480px) {
  .keyboard { gap: 0.3rem; padding-bottom: 0.3rem; }
  .key { height: 3.2rem; }
  .letter { font-size: 1.1rem; }
  .bar { row-gap: 0.2rem; }
  .tally dd { font-size: 1rem; }
}

@media (max-height: 320px) and (max-width: 600px) {
  .key { height: 2.6rem; padding: 0; }
  .tally dt { font-size: 0.6rem; }
  .tally dd { font-size: 0.8rem; }
  .buttons button { min-height: 1.6rem; padding-block: 0; }
}
