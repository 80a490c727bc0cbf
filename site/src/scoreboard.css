/* footer.css arranges and sizes the scoreboard's figures. */
dl,
dl div {
  display: flex;
  margin: 0;
}

dt {
  color: #b3a08a;
  white-space: nowrap;
}

dd {
  margin: 0;
  font-variant-numeric: lining-nums tabular-nums;
  line-height: 1.2;
  color: #ffcf8a;
}

.result {
  position: absolute;
  top: 42%;
  left: 50%;
  translate: -50% -50%;
  display: grid;
  justify-items: center;
  gap: 0.6rem;
  width: max-content;
  max-width: calc(100% - 1.5rem);
  padding: 1rem 1.5rem 1.2rem;
  border: 1px solid #6b4d2e;
  border-radius: 0.8rem;
  outline: none;
  background: rgb(10 4 4 / 0.88);
  text-align: center;
}

.result h2 {
  margin: 0;
  font-size: 1.35rem;
  font-style: italic;
  font-weight: 400;
}

.result dl {
  gap: 0.5rem 2rem;
}

.result dl div {
  align-items: baseline;
  gap: 0.5rem;
}

.result dt {
  font-size: 0.95rem;
}

.result dd {
  font-size: 1.6rem;
}

.result p {
  margin: 0;
  font-size: 0.9rem;
}

.choices {
  display: flex;
  gap: 0.6rem;
}
