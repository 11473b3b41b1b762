header {
  display: flex;
  align-items: start;
  justify-content: space-between;
}

header button {
  margin: -5px -6px;
}

.halves {
  display: flex;
  flex-wrap: wrap;
  gap: 12px 42px;
}

.steps {
  flex: 999 1 320px;
  min-width: 0;
}

.editing {
  display: flex;
  flex: 1 1 320px;
  flex-direction: column;
  gap: 12px;
  min-width: 0;
}

.suggest {
  display: grid;
  justify-items: start;
  gap: 8px;
  padding-top: 12px;
  border-top: 1px solid var(--border);
}
