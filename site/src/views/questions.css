ul { display: grid; gap: 0.5rem; margin: 0; padding: 0; list-style: none }
li { display: flex; align-items: baseline; justify-content: space-between; gap: 1rem; margin: 0 }
li .hint { flex: none }
.alert { grid-column: 1 / -1; overflow-wrap: anywhere }
