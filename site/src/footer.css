/* All of the footer's layout that depends on the window. A window is low up to 30rem, as a phone on
   its side is. Queries that set the same thing never overlap, so no rule here undoes another. */
footer {
  display: grid;
  align-items: center;
}

/* The margins, and the size of the tricks. */
@media (width > 40rem) {
  footer { padding-inline: 1.5rem }
  footer :global(.tricks button) { padding-inline: 0.65rem; font-size: 0.95rem }
}

@media (width <= 40rem) {
  footer { padding-inline: 1rem }
  footer :global(.tricks button) { padding-inline: 0.55rem; font-size: 0.875rem }
}

/* In a tall window the tricks wrap. The wax is beside them if there's room, and otherwise below. */
@media (height > 30rem) {
  footer { gap: 0.7rem 2rem; padding-block: 0.6rem 0.9rem }
  footer :global(.tricks) { flex-wrap: wrap }
}

@media (height > 30rem) and (width > 40rem) {
  footer { grid-template-columns: 1fr 20rem }
}

@media (height > 30rem) and (width <= 40rem) {
  footer { grid-template-columns: minmax(0, 1fr) }
  footer :global(.tricks) { justify-content: center }

  /* This is about as tall as two rows of tricks. Where they take one row or three, the table
     moves as a duel begins. */
  footer :global(.scoreboard) { align-items: center; min-height: 4.2rem }
}

/* A low window has no height to spare, so the tricks keep to one row that scrolls beside the wax. */
@media (height <= 30rem) {
  footer { padding-block: 0.2rem 0.3rem }
  footer:has(:global(.tricks)) { grid-template-columns: minmax(0, 1fr) 17rem; gap: 1rem }
  footer :global(.tricks) { overflow-x: auto }
}

/* A duel's figures can't scroll out of sight, so they go above the wax if they won't fit beside it. */
@media (height <= 30rem) and (width > 30rem) {
  footer:has(:global(.scoreboard)) { grid-template-columns: minmax(0, 1fr) 17rem; gap: 1rem }
}

@media (height <= 30rem) and (width <= 30rem) {
  footer:has(:global(.scoreboard)) { grid-template-columns: minmax(0, 1fr); gap: 0.2rem }
  footer :global(.scoreboard div) { align-items: baseline; gap: 0.4rem }
}

/* There each label is beside its figure, as it is in a wide window. Elsewhere it's stacked on it. */
@media (width > 48rem) {
  footer :global(.scoreboard div) { align-items: baseline; gap: 0.5rem }
}

@media (height > 30rem) and (width <= 48rem), (30rem < width <= 48rem) {
  footer :global(.scoreboard div) { flex-direction: column; align-items: center }
}

/* The figures are spread out in a narrow window, and are smaller too if it's low. */
@media (width <= 40rem), (height <= 30rem) and (width <= 48rem) {
  footer :global(.scoreboard) { justify-content: space-around }
}

@media (height > 30rem), (width > 48rem) {
  footer :global(.scoreboard) { gap: 2rem }
  footer :global(.scoreboard dt) { font-size: 0.95rem }
  footer :global(.scoreboard dd) { font-size: 1.6rem }
}

@media (height <= 30rem) and (width <= 48rem) {
  footer :global(.scoreboard) { gap: 0.5rem }
  footer :global(.scoreboard dt) { font-size: 0.85rem; line-height: 1.25 }
  footer :global(.scoreboard dd) { font-size: 1.2rem }
}
