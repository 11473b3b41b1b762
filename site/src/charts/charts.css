.charts {
  flex: 1;
  gap: 6px;
  padding-left: 42px;
}

header {
  display: flex;
  flex-wrap: wrap;
  align-items: baseline;
  gap: 0 14px;
  margin-left: -28px;
  font-size: 0.85rem;
  font-variant-numeric: tabular-nums;
}

.key::before {
  content: "";
  display: inline-block;
  width: 12px;
  height: 3px;
  margin-right: 5px;
  border-radius: 2px;
  background: var(--sensor);
  vertical-align: middle;
}

.outdoors { --sensor: #78839a }
.spread { --sensor: #f1f4fa }

path {
  stroke: var(--sensor);
}

.recorded {
  stroke-width: 2.2;
}

.forecast {
  stroke-width: 1.2;
  opacity: 0.6;
}
