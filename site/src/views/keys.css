.way { display: inline-flex; flex-wrap: wrap; gap: 3px; vertical-align: middle; }

kbd {
  padding: 1px 7px;
  border: 1px solid var(--input);
  border-bottom-width: 2px;
  border-radius: 6px;
  background: var(--card);
  color: var(--foreground);
  font: 500 0.75rem/1.4 var(--font-sans);
  white-space: nowrap;
}

kbd.held { background: var(--muted); }

.mark { display: inline-flex; flex: none; font-size: 0.8em; }
.urgent { color: light-dark(#b45f06, var(--glow-amber)); }
.locked { color: light-dark(#6d4bc4, var(--glow-violet)); }
.trip { color: light-dark(#b3261e, var(--glow-red)); }

/* It has the text's own color, so that it loses nothing in black and white. */
.trip-warning { display: block; font-size: max(0.9em, 9pt); white-space: normal; overflow-wrap: anywhere; }
