header {
  position: sticky;
  z-index: 2;
  top: 0;
  display: flex;
  flex-wrap: wrap;
  align-items: center;
  gap: 8px 20px;
  padding-block: 10px;
  background: var(--background);
}

.extras {
  display: flex;
  flex: 1 0 auto;
}

h1 {
  font-size: 1.2rem;
  line-height: 1.2;
}

hgroup p {
  margin: 0;
  font-size: 0.82rem;
}

.transport {
  display: flex;
  flex-wrap: wrap;
  align-items: center;
  gap: 8px;
}

[role="timer"] {
  margin: 0 8px 0 0;
  font-size: 1.35rem;
  font-variant-numeric: tabular-nums;
  font-weight: 600;
}

.run {
  min-width: 6rem;
}
