.mode-bar { display: flex; align-items: start; gap: 8px; }

.mode-bar :global([role="tablist"]) {
  flex: 1;
  flex-wrap: wrap;
  gap: 4px;
  border: 0;
  box-shadow: none;
}

.mode-bar :global([role="tab"]) {
  min-height: 32px;
  gap: 5px;
  margin: 0;
  padding: 0 10px;
  border: 1px solid var(--border);
  border-radius: 99px;
  box-shadow: none;
  font-size: 0.82rem;
}

.mode-bar :global([role="tab"][aria-selected="true"]) {
  border-color: var(--foreground);
  background: var(--foreground);
  color: var(--background);
}

.trap-dot { width: 8px; height: 8px; border-radius: 50%; background: #e5484d; }
.mode-panel { display: grid; gap: 12px; margin: 0; padding: 0; }

.ways { display: flex; flex-wrap: wrap; gap: 12px 48px; }
.ways h3 { margin: 0 0 4px; font-size: 0.85rem; }
.ways p { display: flex; align-items: center; min-height: 26px; margin: 0; font-size: 0.85rem; }
.ways .muted { flex: none; width: 4rem; }
.hint { margin: 0; font-size: 0.9rem; }
