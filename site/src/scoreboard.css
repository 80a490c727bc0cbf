dl {
  display: flex;
  gap: 0.5rem 2rem;
  margin: 0;
}

dl div {
  display: flex;
  align-items: baseline;
  gap: 0.5rem;
}

dt {
  font-size: 0.95rem;
  color: #b3a08a;
  white-space: nowrap;
}

dd {
  margin: 0;
  font-size: 1.6rem;
  font-variant-numeric: lining-nums tabular-nums;
  line-height: 1.2;
  color: #ffcf8a;
}

.result {
  position: absolute;
  top: 42%;
  left: 50%;
  translate: -50% -50%;
  display: grid;
  justify-items: center;
  gap: 0.6rem;
  width: max-content;
  max-width: calc(100% - 1.5rem);
  padding: 1rem 1.5rem 1.2rem;
  border: 1px solid #6b4d2e;
  border-radius: 0.8rem;
  outline: none;
  background: rgb(10 4 4 / 0.88);
  text-align: center;
}

.result h2 {
  margin: 0;
  font-size: 1.35rem;
  font-style: italic;
  font-weight: 400;
}

.result p {
  margin: 0;
  font-size: 0.9rem;
}

.choices {
  display: flex;
  gap: 0.6rem;
}

/* A single line wouldn't fit beside the wax. */
@media (max-width: 48rem) {
  .scoreboard div {
    flex-direction: column;
    align-items: center;
    gap: 0;
  }
}

/* This is as tall as the two rows of tricks that it replaces, so the table doesn't jump. */
@media (max-width: 40rem) {
  .scoreboard {
    justify-content: space-around;
    align-items: center;
    min-height: 4.2rem;
  }
}

@media (max-width: 48rem) and (max-height: 30rem) {
  .scoreboard {
    justify-content: space-around;
    gap: 0.5rem;
    min-height: 0;
  }

  .scoreboard dt {
    font-size: 0.85rem;
    line-height: 1.25;
  }

  .scoreboard dd {
    font-size: 1.2rem;
  }
}

/* Here it's above the wax, and has the width for one line. */
@media (max-width: 30rem) and (max-height: 30rem) {
  .scoreboard div {
    flex-direction: row;
    align-items: baseline;
    gap: 0.4rem;
  }
}
