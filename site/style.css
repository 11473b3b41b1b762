@import "stet/look";

@palette { color: #f5a53c; gray: cool }

:root {
  --font-size: 14px;
  --panel-radius: 12px;
  --within: #5fd39a;
  --outside: #ff6f6f;
  --gap: #c4a5ff;
}

.sensor-core { --sensor: #ff9457 }
.sensor-top { --sensor: #f3dc6b }
.sensor-side { --sensor: #9fe0b4 }
.sensor-pipe { --sensor: #62c2ff }

.console {
  max-width: 1380px;
  margin-inline: auto;
  padding: 0 16px 32px;
}

.console main {
  display: grid;
  grid-template-columns: minmax(0, 1fr) 350px;
  gap: 12px;
}

.instruments,
.desk {
  display: flex;
  flex-direction: column;
  gap: 12px;
}

.desk > :last-child {
  flex: 1;
}

.panel {
  display: flex;
  flex-direction: column;
  gap: 10px;
  min-width: 0;
  margin: 0;
  padding: 12px 14px;
  border: 1px solid var(--border);
  border-radius: var(--panel-radius);
  background: var(--card);
}

.panel table {
  --row-background: var(--card);
}

.panel p {
  margin: 0;
}

.panel h2,
.panel legend {
  /* A legend that floats is laid out like any other child, and not in the border. */
  float: left;
  margin: 0;
  padding: 0;
  color: var(--muted-foreground);
  font-size: 0.78rem;
  font-weight: 600;
  letter-spacing: 0.06em;
  text-transform: uppercase;
}

.within { color: var(--within) }
.outside { color: var(--outside) }
.gap { color: var(--gap) }

/* The usual corner has the controls in it, so these go over the sky. */
.toasts {
  --toasts-inset: 4.6rem auto auto max(10rem, 50% - 23rem);
}

.water-plan {
  grid-column: 1 / -1;
}

.records {
  display: grid;
  grid-column: 1 / -1;
  grid-template-columns: minmax(0, 1fr) 320px 350px;
  gap: 12px;
}

@media (max-width: 1220px) {
  .records {
    grid-template-columns: minmax(0, 1fr) 350px;
  }

  .records > :first-child {
    grid-column: 1 / -1;
  }
}

/* In one column, the controls come before the charts, and so stay close to the cross-section. */
@media (max-width: 860px) {
  .console {
    padding-inline: 10px;
  }

  .console main {
    grid-template-columns: repeat(auto-fit, minmax(min(320px, 100%), 1fr));
  }

  .instruments,
  .desk,
  .records {
    display: contents;
  }

  .instruments > *,
  .records > :first-child {
    grid-column: 1 / -1;
  }

  .instruments > :last-child,
  .water-plan,
  .records > * {
    order: 1;
  }

  .toasts {
    --toasts-inset: auto auto 1rem 1rem;
  }
}
