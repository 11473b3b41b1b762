svg {
  position: absolute;
  inset: 0;
  width: 100%;
}

path {
  stroke-linejoin: round;
}

.bars {
  fill: none;
  stroke: #b0714a;
  stroke-width: 1.3;
}

.blanket {
  fill: none;
  stroke: #2fae94;
  animation: lay 350ms ease-out;
}

.stitches {
  stroke: #b5f0e2;
  stroke-dasharray: 3 4;
  stroke-width: 0.7;
}

.cracks {
  fill: none;
  stroke: #1a0508;
  stroke-width: 1.8;
  filter: drop-shadow(0 0 2px #f00);
}

.pipe {
  fill: #5a6170;
  stroke: #10151f;
}

.flowing .pipe {
  fill: #62c2ff;
}

.hose,
.water {
  fill: none;
  stroke: #5a6170;
  stroke-width: 4;
}

.flowing .hose {
  stroke: #1f6ea8;
}

.flowing .water {
  stroke: #a9e0ff;
  stroke-dasharray: 4 8;
  stroke-width: 2;
  animation: flow 700ms linear infinite;
}

.pump {
  fill: #3a475e;
  stroke: #10151f;
}

.casing {
  fill: #141b29;
}

.vents {
  stroke-width: 2;
}

.impeller {
  stroke: #a9b8cf;
  stroke-linecap: round;
  stroke-width: 4;
  transform-origin: 25px 23px;
}

.flowing .impeller {
  animation: spin 1.2s linear infinite;
}

.lamp {
  fill: var(--within);
}

.failed .lamp {
  fill: var(--outside);
  filter: drop-shadow(0 0 6px var(--outside));
}

@keyframes lay {
  from {
    opacity: 0;
    translate: 0 -24px;
  }
}

@keyframes flow {
  to {
    stroke-dashoffset: -12;
  }
}

@keyframes spin {
  to {
    rotate: 1turn;
  }
}

@media (prefers-reduced-motion: reduce) {
  .blanket,
  .flowing .water,
  .flowing .impeller {
    animation: none;
  }
}
