header { display: flex; flex-wrap: wrap; align-items: center; gap: 8px 12px; padding: 12px 0 4px; }
h1 { margin: 0; font-size: 1.1rem; }
.actions { display: flex; gap: 4px; margin-inline-start: auto; }
