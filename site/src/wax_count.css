.wax {
  display: grid;
  gap: 0.4rem;
}

.solid { --wax: #ecd3a6 }
.melted { --wax: #ffa53a }
.dripped { --wax: #e0704a }
.vapor { --wax: #7f97c4 }

.wax-bar {
  display: flex;
  height: 5px;
  overflow: hidden;
  border-radius: 3px;
}

.wax-bar span {
  flex-basis: 0;
  background: var(--wax);
}

dl {
  display: grid;
  grid-template-columns: 1.25fr 0.9fr 1fr 1fr;
  gap: 0.5rem;
  margin: 0;
  font-size: 0.85rem;
  line-height: 1.25;
}

dl div {
  display: block;
}

dt {
  color: var(--wax);
  font-size: inherit;
  white-space: nowrap;
}

dd {
  margin: 0;
  font-variant-numeric: lining-nums tabular-nums;
}
