.actions { display: flex; flex-wrap: wrap; gap: 0.5rem 1.5rem; justify-content: space-between; }
.floor { display: grid; grid-template-columns: minmax(0, 1fr); gap: 0.75rem; align-items: start; }
.cards { --gap: 0.5rem; }
.side { display: grid; grid-template-columns: repeat(auto-fit, minmax(min(18rem, 100%), 1fr)); gap: 0.75rem; }

@media (width >= 76em) { .floor { grid-template-columns: minmax(0, 1fr) 19.5rem; } }
