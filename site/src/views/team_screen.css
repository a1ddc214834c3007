.columns { align-items: start; }
.member { display: flex; flex: 1; flex-wrap: wrap; gap: 0.5rem; align-items: center; }
.member > div { flex: 1 1 10rem; overflow-wrap: anywhere; }
b { font-size: 1.15rem; }
