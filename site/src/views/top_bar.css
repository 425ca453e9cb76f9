header { display: flex; flex-wrap: wrap; align-items: center; gap: 8px 12px; padding: 12px 0 4px; }
h1 { margin: 0; font-size: 1.1rem; }
.actions { display: flex; flex-wrap: wrap; gap: 2px; margin-inline-start: auto; }
input { flex: 1 1 12rem; max-width: 22rem; color: var(--muted-foreground); }
input:not(:hover, :focus) { border-color: transparent; background: none; box-shadow: none; }
.alert { flex-wrap: wrap; align-items: center; }

/* From this width, the review is beside the tabs. */
@media (width >= 60rem) {
  .to-review { display: none; }
}
