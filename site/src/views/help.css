h2 { outline: none; }
h2, h3, p, ol, ul { margin: 0; }
