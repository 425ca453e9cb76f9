.from { display: flex; align-items: center; gap: 8px; white-space: nowrap; }
.counts { max-height: max(24rem, 100dvh - 19rem); }
.command { display: inline-flex; align-items: center; gap: 6px; }
.buried { margin-inline-end: 6px; }

.spreads { display: grid; grid-template-columns: auto 1fr; align-items: center; gap: 4px 12px; font-size: 0.8rem; }
.spread { display: flex; flex-wrap: wrap; gap: 2px; }
.spread > span { flex-basis: 0; padding-block: 3px; border-radius: 5px; text-indent: 8px; white-space: nowrap; }
.spread strong { margin-inline-end: 8px; }

.figure {
  display: inline-block;
  min-width: 1.9rem;
  padding: 1px 7px;
  border-radius: 6px;
  font-size: 0.82rem;
  font-weight: 600;
  text-align: center;
}

.depth-1 { background: light-dark(#c5f0e8, #14524c); }
.depth-2 { background: light-dark(#d9ecf7, #1b3f55); }
.depth-3 { background: light-dark(#fdebc3, #574316); }
.depth-more { background: light-dark(#fcd3b2, #693a14); }
.depth-locked { background: light-dark(#e8e1fb, #3b3160); }
.depth-none { background: light-dark(#fbd9d7, #642826); }
