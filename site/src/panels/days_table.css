.incomplete {
  display: block;
  color: var(--gap);
  font-weight: 400;
  white-space: normal;
}
