.help {
  width: 38rem;
}

h2,
p,
ul {
  margin: 0;
}
