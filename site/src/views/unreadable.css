.unreadable { display: flex; flex-flow: row wrap; align-items: center; gap: 0.5rem; }
.unreadable p { flex: 1 1 20rem; margin: 0; }
