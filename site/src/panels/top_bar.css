header {
  position: sticky;
  z-index: 2;
  top: 0;
  display: flex;
  flex-wrap: wrap;
  align-items: center;
  gap: 8px 20px;
  padding-block: 10px;
  background: var(--background);
}

.extras {
  display: flex;
  flex: 1 0 auto;
}

h1 {
  font-size: 1.2rem;
  line-height: 1.2;
}

hgroup p {
  margin: 0;
  font-size: 0.82rem;
}

.transport {
  display: flex;
  flex-wrap: wrap;
  align-items: center;
  gap: 8px;
}

[role="timer"] {
  margin: 0 8px 0 0;
  font-size: 1.35rem;
  font-variant-numeric: tabular-nums;
  font-weight: 600;
}

.run {
  min-width: 6rem;
}

@media (max-width: 1040px) {
  .extras {
    justify-content: end;
  }

  .transport {
    flex-basis: 100%;
  }

  [role="timer"] {
    flex: 1;
  }
}

@media (max-width: 600px) {
  header {
    gap: 4px;
  }

  h1,
  [role="timer"] {
    font-size: 1rem;
  }

  [role="timer"] {
    margin: 0;
    white-space: nowrap;
  }

  /* The buttons keep their words for a screen reader. */
  .extras :global(.label) {
    position: absolute;
    clip-path: inset(50%);
    width: 1px;
    overflow: hidden;
  }

  .transport {
    gap: 4px;
  }

  .transport button {
    min-width: 0;
    padding-inline: 6px;
    font-size: 0.85rem;
  }

  .transport .run {
    min-width: 4.6rem;
  }
}
