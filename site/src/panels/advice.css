/* Its height is the same whatever it says, so that the sliders below it stay still. */
.advice {
  gap: 4px;
  min-height: 11.2rem;
  line-height: 1.35;
}

.ready {
  border-color: var(--within);
  background: color-mix(in oklab, var(--within) 12%, var(--card));
}

h3 {
  margin: 0;
  font-size: 1.1rem;
}

.advice > button,
.earliest {
  margin-top: auto;
}

/* One button follows another in this panel. They're at opposite ends, so that a double click can't press both. */
.advice > button {
  align-self: end;
}

.advice > .primary {
  align-self: start;
}

.earliest {
  display: flex;
  flex-wrap: wrap;
  align-items: end;
  justify-content: space-between;
}

.earliest b {
  display: block;
  font-size: 1.4rem;
  font-variant-numeric: tabular-nums;
  font-weight: 600;
}

.caveat {
  flex-basis: 100%;
}
