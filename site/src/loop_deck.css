.loop-deck { display: flex; align-items: center; gap: 0.4rem; }

button { font-size: 0.9rem; }
button.record[aria-pressed="true"] { border-color: #f08f7a; background: #f08f7a; }
button.play[aria-pressed="true"] { border-color: var(--moonlight); background: var(--moonlight); }

/* Its size is fixed, or the bar could wrap as the words change, and move the gauge. */
.readout {
  display: grid;
  grid-template: 1.15em 1.25em 3px / 1fr auto;
  width: 8.4rem;
  color: var(--faded);
  font-size: 0.75rem;
  line-height: 1;
  white-space: nowrap;
}

.state { color: var(--ivory); }
.spent { grid-area: 2 / 1 / auto / -1; }

progress { grid-area: 3 / 1 / auto / -1; width: 8.4rem; height: 3px; border: none; appearance: none; background: var(--rule); }
progress::-webkit-progress-bar { background: var(--rule); }
progress::-webkit-progress-value { background: var(--moonlight); transition: none; }
progress::-moz-progress-bar { background: var(--moonlight); }

@media (max-width: 720px) {
  .loop-deck { flex: auto; }
  button { flex: auto; padding-inline: 0.3rem; }
}

@media (max-height: 320px) and (max-width: 600px) {
  button { min-height: 1.6rem; padding-block: 0; }
  .readout { grid-template-rows: 1em 1em 3px; }
}
