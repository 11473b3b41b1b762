.blankets {
  display: flex;
  align-items: center;
  gap: 8px;
}

.blankets p {
  flex: 1;
  font-weight: 600;
}

.slider {
  display: grid;
  grid-template-columns: 1fr auto;
  gap: 4px;
}

.slider :global(input) {
  grid-column: 1 / -1;
  width: 100%;
  margin: 0;
}

output {
  font-variant-numeric: tabular-nums;
  font-weight: 600;
}
