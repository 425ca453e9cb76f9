select { max-width: 14rem; }

.caption {
  position: absolute;
  inset: auto 0 0;
  margin: 0;
  padding: 0.15em 1em;
  overflow: hidden;
  background: var(--glow);
  color: #06201d;
  font-weight: 600;
  line-height: 1.25;
  text-align: center;
  text-overflow: ellipsis;
  white-space: nowrap;
  animation: rise 0.18s;
}

.caption.refused { background: var(--glow-red); }
.verdict { margin: 0; overflow-wrap: anywhere; font-weight: 500; }

.trail { display: flex; flex-wrap: wrap; gap: 6px; margin: 0; padding: 0; list-style: none; }

.trail li {
  display: grid;
  margin: 0;
  padding: 4px 10px;
  border: 1px solid var(--border);
  border-radius: 8px;
  background: var(--card);
  font-size: 0.8rem;
}

.trail span { color: var(--muted-foreground); }
.trail .refused { border-color: var(--destructive); border-style: dashed; }

/* The verdict has room to wrap, so that the wheel doesn't move under a finger. */
@media (width < 40rem) {
  .verdict { min-height: 3lh; }
}

@keyframes rise { from { translate: 0 100%; } }
