.times { display: grid; gap: 8px; margin-top: 8px; }
h2 { margin: 0; font-size: 1rem; }
.fields { display: grid; grid-template-columns: repeat(auto-fill, minmax(9.5rem, 1fr)); align-items: start; gap: 8px 12px; }
input { min-width: 0; width: 100%; }
.unit { padding-inline-end: 8px; color: var(--muted-foreground); }
