aside { display: grid; grid-template-columns: minmax(0, 1fr); align-content: start; gap: 6px; outline: none; font-size: 0.875rem; overflow-wrap: anywhere; }
h2 { display: flex; align-items: baseline; justify-content: space-between; margin: 10px 2px 6px; font-size: 1rem; }
h2 span { font-size: 0.85rem; font-weight: 400; }
p { margin: 0; }

.finding { border: 1px solid var(--border); border-radius: 12px; background: var(--card); }
.finding.open { padding-bottom: 12px; box-shadow: 0 4px 16px #0000001a; }
.finding > :not(.summary) { margin-inline: 12px; }
.finding .row { --gap: 6px; margin-top: 10px; }
.finding .row:empty { display: none; }

.summary {
  display: grid;
  justify-content: stretch;
  justify-items: start;
  gap: 1px;
  width: 100%;
  padding: 8px 12px;
  border-radius: 12px;
  text-align: start;
  white-space: normal;
  cursor: pointer;
}

.summary small { font-size: 0.72rem; }
.title { font-size: 0.875rem; font-weight: 600; }
.detail, .exception { color: var(--muted-foreground); }
.advice { display: flex; gap: 6px; margin-top: 8px; color: var(--primary-text); }
.advice :global(svg) { flex: none; margin-top: 3px; }
.exception { margin: 4px 2px 0; }

.limit { display: flex; align-items: center; gap: 4px; margin: 8px 2px 0; font-size: 0.8rem; }
.limit span { flex: 1; }

.all-clear {
  display: grid;
  justify-items: center;
  gap: 6px;
  padding: 32px 20px;
  border: 1px solid var(--border);
  border-radius: 12px;
  background: var(--card);
  text-align: center;
}

.all-clear :global(svg) { width: 40px; height: 40px; color: var(--primary-text); }
