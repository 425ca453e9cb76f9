.entry { display: grid; justify-items: start; gap: 4px; padding-block: 4px; overflow-wrap: anywhere; }
.task-table :global(td) { vertical-align: top; }
.outline { font-weight: 400; }
