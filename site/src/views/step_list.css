.steps { display: grid; grid-template-columns: minmax(0, 1fr); gap: 8px; outline: none; }
.step { display: flex; flex: 1; align-items: center; gap: 8px; min-width: 0; }
.step select { flex: 1; min-width: 0; }
.number { flex: none; width: 2ch; text-align: end; }

.move-hint { display: grid; }
.move-hint span { grid-area: 1 / 1; visibility: hidden; }
.move-hint .shown { visibility: visible; }

/* It stays in view while a long list scrolls. */
.move-hint.lifted { position: sticky; top: 0; z-index: 5; background: var(--card); box-shadow: 0 0 0 4px var(--card); font-weight: 600; }
.steps :global(li) { scroll-margin-top: 5rem; }
