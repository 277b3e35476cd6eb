ul {
  display: grid;
  grid-template-columns: repeat(auto-fill, minmax(min(20rem, 100%), 1fr));
  gap: 0.5rem 3rem;
  margin: 0;
  padding: 0;
  list-style: none;
}

li { display: flex; align-items: baseline; justify-content: space-between; gap: 1rem; margin: 0 }
li .hint { flex: none }
.alert { grid-column: 1 / -1; overflow-wrap: anywhere }
