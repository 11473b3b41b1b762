.plot {
  position: relative;
  flex: 1;
  min-height: 100px;
}

svg {
  position: absolute;
  width: 100%;
  height: 100%;
}

svg :global(path) {
  fill: none;
  stroke-linejoin: round;
  vector-effect: non-scaling-stroke;
}

.past { fill: #ffffff0b }
.band { fill: currentColor; opacity: 0.24 }
.grid { stroke: #ffffff10 }
.end { stroke: #ffffff38 }
.now { stroke: #fff }
.cursor { stroke: #fff9; stroke-dasharray: 2 3 }
.limit { stroke: var(--outside); stroke-dasharray: 5 4 }

.tick,
.days {
  color: var(--muted-foreground);
  font-size: 0.75rem;
  line-height: 1;
}

.tick {
  position: absolute;
  right: calc(100% + 5px);
}

.plot .tick {
  translate: 0 -50%;
}

.days {
  position: relative;
  display: flex;
  text-align: center;
}

.days span {
  flex: 1;
}

.beyond {
  opacity: 0.6;
}

@media (max-width: 600px) {
  .days span:nth-child(odd):not(.tick) {
    visibility: hidden;
  }
}
