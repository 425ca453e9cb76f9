.display { position: relative; height: 100%; background: #0b1a21; }

svg { display: block; width: 100%; animation: appear 0.25s; }

header {
  position: absolute;
  inset: 0 0 auto;
  display: flex;
  justify-content: space-between;
  gap: 1em;
  padding: 0.3em 1em 0.7em;
  background: linear-gradient(#0b1a21 60%, transparent);
  white-space: nowrap;
}

.speed { color: var(--glow); }
.mode-name { overflow: hidden; text-overflow: ellipsis; }

.street, .river, .route { fill: none; stroke-linecap: round; stroke-linejoin: round; }
.street { stroke: #253d48; stroke-width: 5; }
.river { stroke: #10344d; stroke-width: 16; }
.route { stroke: var(--glow); stroke-width: 5; }
.park { fill: #11332b; }
.car { fill: white; stroke: #0b1a21; stroke-width: 1.5; }
.pin { fill: var(--glow-amber); stroke: #0b1a21; stroke-width: 2; }
.cell { fill: #162b35; }
.cell.chosen { fill: #14484a; stroke: var(--glow); }
.ink { fill: #57737f; }
.ink.on { fill: var(--glow); }
text { fill: #b9ccd4; font-size: 11px; text-anchor: middle; }

@keyframes appear { from { opacity: 0; } }
