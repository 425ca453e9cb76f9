.stage {
  --line: #4f7480;
  display: grid;
  justify-content: safe center;
  gap: 24px;
  padding: 18px;
  overflow-x: auto;
  border-radius: 18px;
  background: var(--cockpit);
  color: var(--cockpit-text);
}

.subtree, li { display: flex; align-items: center; }

/* A list draws the stub from its parent, and each item its share of the upright. */
ul {
  margin: 0;
  padding: 0 0 0 28px;
  background: linear-gradient(var(--line) 0 0) 0 50% / 28px 2px no-repeat;
}

li { position: relative; margin: 0; }
li::before { content: ""; position: absolute; inset: 0 auto 0 0; width: 2px; background: var(--line); }
li:first-child::before { top: 50%; }
li:last-child::before { bottom: 50%; }

.edge {
  display: flex;
  flex: none;
  align-items: center;
  justify-content: center;
  gap: 4px;
  width: 7.5rem;
  padding-bottom: 1.7rem;
  background: linear-gradient(var(--line) 0 0) 0 50% / 100% 2px no-repeat;
  font-size: 0.8rem;
}

.edge.barred {
  background-image: repeating-linear-gradient(90deg, currentColor 0 6px, transparent 6px 11px);
  color: var(--glow-violet);
}

.node {
  display: block;
  flex: none;
  width: 190px;
  height: 98px;
  margin-block: 8px;
  padding: 0;
  overflow: hidden;
  border-radius: 10px;
  box-shadow: 0 0 0 2px var(--line);
  color: inherit;
  font-size: 0.72rem;
  line-height: 1.2;
  cursor: pointer;
}

.node:hover { box-shadow: 0 0 0 2px var(--glow); }
.node.dead-end { box-shadow: 0 0 0 2px var(--glow-red), 0 0 22px #ff8a8055; }

.way-back { position: absolute; inset: auto 0 0; padding: 2px; background: #1d3540; text-align: center; }
.dead-end .way-back { background: var(--glow-red); color: #2b0705; font-weight: 600; }
