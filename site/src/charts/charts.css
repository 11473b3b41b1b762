.charts {
  flex: 1;
  gap: 6px;
}

.plots {
  display: flex;
  flex: 1;
  flex-direction: column;
  gap: 6px;
  margin-left: 28px;
  cursor: crosshair;
}

.tall {
  min-height: 132px;
}

.when {
  margin-left: auto;
  font-weight: 600;
}

.caption {
  display: flex;
  flex-wrap: wrap;
  justify-content: space-between;
  gap: 0 14px;
  min-height: 1lh;
  font-size: 0.85rem;
}

header {
  display: flex;
  flex-wrap: wrap;
  align-items: baseline;
  gap: 0 14px;
  margin-left: -28px;
  font-size: 0.85rem;
  font-variant-numeric: tabular-nums;
}

.key::before {
  content: "";
  display: inline-block;
  width: 12px;
  height: 3px;
  margin-right: 5px;
  border-radius: 2px;
  background: var(--sensor);
  vertical-align: middle;
}

.outdoors { --sensor: #78839a }
.cooling { --sensor: #f08fe0 }
.spread { --sensor: #f1f4fa }
.trial { --sensor: var(--within) }
.trial.fails { --sensor: var(--outside) }

path {
  stroke: var(--sensor);
}

.recorded {
  stroke-width: 2.2;
}

.forecast {
  stroke-width: 1.2;
  opacity: 0.7;
}

path.trial {
  stroke-width: 1.8;
}
