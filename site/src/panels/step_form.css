form {
  display: grid;
  justify-items: start;
  gap: 10px;
}

.fields {
  display: grid;
  grid-template-columns: repeat(2, minmax(0, 2fr)) repeat(2, minmax(0, 3fr));
  align-items: end;
  gap: 8px;
}
