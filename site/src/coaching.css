.hint {
  max-width: 26rem;
  margin: 0.3rem 0 0;
  font-size: clamp(0.95rem, 1.4vw, 1.15rem);
  line-height: 1.35;
  color: #ffcf8a;
}

.tricks {
  display: flex;
  gap: 0.15rem 0.2rem;
  margin: 0;
  padding: 0;
  list-style: none;
}

.tricks li {
  margin: 0;
}

.tricks button {
  display: flex;
  align-items: center;
  gap: 0.35rem;
  padding-block: 0.35rem;
  border: 1px solid transparent;
  border-radius: 1rem;
  background: none;
  color: #b3a08a;
  white-space: nowrap;
  cursor: pointer;
}

.tricks button:hover,
.tricks button[aria-pressed="true"] {
  border-color: #6b4d2e;
  color: var(--cream);
}

.tricks button.done {
  color: #ffb552;
}

.tricks button.done :global(svg) {
  fill: currentColor;
}

/* He speaks in subtitles, along the near edge of the table. */
.retort {
  position: absolute;
  inset: auto 0.75rem 0.3rem;
  margin: 0;
  font-size: clamp(0.95rem, 1.6vw, 1.3rem);
  font-style: italic;
  text-align: center;
  text-shadow: 0 1px 4px black;
  pointer-events: none;
}

.retort q {
  animation: appear 0.5s;
}

@keyframes appear {
  from { opacity: 0 }
}
