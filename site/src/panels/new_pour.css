.stack {
  --gap: 10px;
}

h2,
p {
  margin: 0;
}

.job {
  display: grid;
  justify-content: start;
  gap: 2px;
  width: 100%;
  height: auto;
  padding: 10px 14px;
  font-weight: 400;
  text-align: left;
  white-space: normal;
}
