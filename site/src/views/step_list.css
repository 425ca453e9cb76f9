.steps { display: grid; grid-template-columns: minmax(0, 1fr); gap: 8px; outline: none; }
.step { display: flex; flex: 1; align-items: center; gap: 8px; min-width: 0; }
.step select { flex: 1; min-width: 0; }
.number { flex: none; width: 2ch; text-align: end; }
