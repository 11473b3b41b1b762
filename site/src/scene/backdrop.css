svg {
  position: absolute;
  inset: 0;
  width: 100%;
}

.sun {
  fill: #ffe9a8;
  filter: drop-shadow(0 0 10px #ffd35e);
}

.moon {
  fill: #dde6f7;
  filter: drop-shadow(0 0 6px #9db4e8);
}

.building {
  fill: #16233b;
  opacity: 0.72;
}

.crane {
  fill: none;
  stroke: #c8952f;
  stroke-linejoin: round;
  stroke-width: 1.2;
  opacity: 0.8;
}

.flakes {
  stroke: #fff;
  stroke-linecap: round;
  stroke-width: 2.6;
}
