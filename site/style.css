@import "stet/look";

@palette { color: #e9a345; gray: warm }

:root {
  --font-sans: "Iowan Old Style", "Palatino Linotype", Palatino, Georgia, serif;
  --font-heading: var(--font-sans);
  --cream: #f3dfbd;
  --night: #070304;
}

body {
  margin: 0;
  background: var(--night);
}

main {
  display: grid;
  grid-template: minmax(0, 1fr) auto / minmax(0, 1fr);
  height: 100dvh;
  padding: 0;
  background: var(--night);
  color: var(--cream);
}

.stage {
  position: relative;
}

.stage canvas {
  position: absolute;
  inset: 0;
  width: 100%;
  height: 100%;
  touch-action: none;
  user-select: none;
  -webkit-user-select: none;
}

.stage canvas:focus-visible {
  outline: 1px solid rgb(255 207 138 / 0.45);
  outline-offset: -3px;
}

.stage canvas.can-carry {
  cursor: grab;
}

.stage canvas.carrying {
  cursor: grabbing;
}

/* The words float over the wall, and let the pointer through to the air behind them. */
.stage header {
  position: absolute;
  inset: 0 0 auto;
  display: flex;
  align-items: start;
  justify-content: space-between;
  gap: 1rem;
  padding: 1.1rem 1.5rem;
  text-shadow: 0 1px 6px rgb(0 0 0 / 0.7);
  pointer-events: none;
}

h1 {
  margin: 0;
  font-size: clamp(1.25rem, 2.6vw, 2rem);
  font-style: italic;
  font-weight: 400;
}

.toolbar {
  display: flex;
  gap: 0.15rem;
  padding: 0.2rem;
  border-radius: 2rem;
  background: rgb(10 4 4 / 0.45);
  pointer-events: auto;
}

.toolbar button {
  border-radius: 50%;
  font-size: 1.1rem;
  color: var(--cream);
}

@media (width > 40rem) {
  .toolbar button:has(span) {
    width: auto;
    aspect-ratio: auto;
    padding-inline: 0.6rem;
    border-radius: 2rem;
  }
}

.toolbar span {
  font-size: 0.95rem;
  white-space: nowrap;
}

.toolbar button[aria-pressed="true"] {
  background: #ffb552;
  color: var(--night);
}

dialog.help {
  font-size: 1rem;
  color: var(--cream);
}

dialog.help h2 {
  outline: none;
}

dialog.help b {
  color: #ffcf8a;
}

@media (max-width: 40rem) {
  .stage header {
    padding: 0.8rem 0.7rem 0 1rem;
  }

  .toolbar {
    flex-direction: column;
  }
}

/* A phone on its side has no height to spare. */
@media (max-height: 30rem) {
  .stage header {
    padding-block: 0.4rem;
  }

  .toolbar {
    flex-direction: row;
  }
}
