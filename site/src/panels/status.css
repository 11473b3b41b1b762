.panel {
  gap: 6px;
}

.verdict {
  font-size: 1.1rem;
  font-weight: 650;
}

.verdict::before {
  content: "";
  display: inline-block;
  width: 0.65em;
  height: 0.65em;
  margin-right: 0.5em;
  border-radius: 50%;
  background: currentColor;
  box-shadow: 0 0 8px currentColor;
}

dl {
  display: grid;
  grid-template-columns: repeat(3, 1fr);
  gap: 0;
  margin: 0;
}

dt {
  font-size: 0.85rem;
}

dd {
  margin: 0;
  font-size: 1.4rem;
  font-variant-numeric: tabular-nums;
  font-weight: 600;
  line-height: 1.25;
}

/* There's always room for the longest hint, so that the sliders below don't move while one is dragged. */
.heads-up {
  min-height: 3lh;
  line-height: 1.35;
}

@media (max-width: 339px) {
  .heads-up {
    min-height: 5lh;
  }
}

.heads-up b {
  display: inline-block;
  font-weight: 500;
}
