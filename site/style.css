@import "stet/look";

@palette { color: #e9b857; gray: warm }

:root {
  --font-sans: "Iowan Old Style", "Palatino Linotype", Palatino, Georgia, "Liberation Serif", serif;
  --font-heading: var(--font-sans);
  --font-size: 16px;
  --radius: 2px;
  --night: #0e0d0c;
  --ivory: #f1e9d8;
  --faded: #aaa291;
  --rule: #453f36;
  --lantern: #f2c66d;
  --moonlight: #8fc4ee;
}

body { background: var(--night); }

main {
  display: grid;
  grid-template: minmax(0, 1fr) auto / minmax(0, 1fr);
  height: 100dvh;
  background: var(--night);
  color: var(--ivory);
  outline: none;
  user-select: none;
  -webkit-user-select: none;
  -webkit-tap-highlight-color: transparent;
}

.screen { position: relative; overflow: hidden; container-type: size; cursor: ns-resize; touch-action: none; }
.screen.is-pace-held { cursor: default; }

button {
  border: 1px solid var(--rule);
  background: transparent;
  color: var(--ivory);
  box-shadow: none;
  font-weight: normal;
  white-space: nowrap;
  /* Otherwise a tap beside another finger could be taken for a pinch. */
  touch-action: none;
}

button:hover { border-color: var(--faded); }

button.primary,
button[aria-pressed="true"] {
  border-color: var(--lantern);
  background: var(--lantern);
  color: var(--night);
}

.shortcut-hint { font-size: 0.8rem; font-style: italic; opacity: 0.7; }

@media (hover: none) or (max-width: 400px) {
  .shortcut-hint { display: none; }
}
