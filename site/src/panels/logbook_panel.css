header {
  display: flex;
  align-items: start;
  justify-content: space-between;
}

header button {
  margin: -5px -6px;
}

.tally {
  display: flex;
  flex-wrap: wrap;
  gap: 4px 32px;
  margin: 0;
}

dt {
  font-size: 0.85rem;
}

dd {
  margin: 0;
  font-size: 1.25rem;
  font-variant-numeric: tabular-nums;
  font-weight: 600;
}
