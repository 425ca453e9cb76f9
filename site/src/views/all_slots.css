p { margin: 0; font-size: 0.9rem; }
strong { padding-inline: 5px 10px; }
.matrix :global(table) { font-size: 0.76rem; }
.matrix :global(td) { height: auto; padding: 2px; }
.matrix :global(td.wrap) { min-width: 5.6rem; }
.matrix :global(th) { padding-inline: 7px; font-size: 0.76rem; }

.cell {
  display: block;
  width: 100%;
  min-height: 34px;
  padding: 2px 5px;
  border-radius: 6px;
  font-size: inherit;
  line-height: 1.15;
  text-align: start;
  white-space: normal;
  cursor: pointer;
}

.cell:hover { box-shadow: inset 0 0 0 1px var(--primary); }
.usual { background: light-dark(#d9f4ee, #123d39); }
.flagged { background: light-dark(#fde3ab, #574316); }
