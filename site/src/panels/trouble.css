.toggles {
  display: flex;
  align-items: center;
  gap: 6px;
}

.toggles > * {
  flex: 1 1 auto;
}

button[aria-pressed="true"] {
  background: #5d2228;
  box-shadow: inset 0 0 0 1px var(--outside);
  color: #ffdcdc;
}
