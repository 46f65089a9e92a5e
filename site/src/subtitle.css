.subtitle {
  position: absolute;
  inset: auto 0 0.6rem;
  width: fit-content;
  max-width: calc(100% - 4rem);
  margin-inline: auto;
  padding: 0.4rem 1.2rem 0.5rem;
  background: #0e0d0ce6;
  font-variant-numeric: lining-nums tabular-nums;
  text-align: center;
}

p { margin: 0; line-height: 1.25; text-wrap: balance; }

.headline { font-size: clamp(0.95rem, 3.1cqmin, 1.6rem); }
.hint { color: #d0c7b4; font-size: clamp(0.8rem, 2.2cqmin, 1.15rem); font-style: italic; }

.invitation { bottom: 6cqh; padding: 0.9rem 1.2rem 0.7rem; background: var(--night); cursor: default; }
.choices { display: flex; gap: 0.6rem; margin-bottom: 0.6rem; }
.choices button { flex: 1; min-height: 2.7rem; font-size: 1.1rem; }

@container (max-height: 175px) {
  .invitation { padding: 0.2rem; }
  .invitation .hint { display: none; }
  .choices { margin: 0; }
}
