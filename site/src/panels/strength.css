.bar {
  --fill: var(--primary);

  display: inline-block;
  width: 6.5rem;
  padding-bottom: 4px;
  background-image: linear-gradient(var(--fill) 0 0), linear-gradient(#fff2 0 0);
  background-position: left bottom;
  background-repeat: no-repeat;
}

.enough {
  --fill: var(--within);
}
