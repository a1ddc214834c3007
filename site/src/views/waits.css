ul { display: grid; gap: 0.25rem; margin: 0; padding: 0; list-style: none; }
li { display: flex; gap: 0.6rem; justify-content: space-between; margin: 0; }
b { text-align: end; }
