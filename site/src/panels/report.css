.report {
  flex: 1;
}

h3 {
  margin: 0;
  font-size: 1.3rem;
}

dl {
  display: flex;
  flex: 1;
  flex-direction: column;
  gap: 0;
  margin: 0;
}

dl div {
  display: flex;
  align-items: baseline;
  justify-content: space-between;
  padding-block: 12px;
  border-top: 1px solid var(--border);
}

dd {
  margin: 0;
  font-size: 1.15rem;
  font-weight: 600;
}
