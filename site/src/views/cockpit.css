.cockpit {
  container-type: inline-size;
  overflow: hidden;
  border-radius: 18px;
  background: var(--cockpit);
  color: var(--cockpit-text);
}

.layout {
  display: grid;
  grid-template: "left wheel right" / minmax(13.25rem, 1fr) minmax(0, 36rem) minmax(13.25rem, 1fr);
  align-items: center;
  gap: 12px;
  padding: 14px;
}

.middle { grid-area: wheel; }
.spoke-0, .spoke-1 { display: grid; gap: 8px; width: 100%; max-width: 18rem; }
.spoke-0 { grid-area: left; }
.spoke-1 { grid-area: right; justify-self: end; }

section {
  min-width: 0;
  padding: 5px;
  border: 1px solid #ffffff14;
  border-radius: 12px;
  background: #ffffff09;
}

h3 {
  display: flex;
  align-items: center;
  gap: 7px;
  margin: 0;
  padding: 4px 6px;
  color: var(--glow);
  font-size: 0.72rem;
  letter-spacing: 0.07em;
  text-transform: uppercase;
}

.slot {
  display: flex;
  align-items: center;
  justify-content: start;
  gap: 5px;
  width: 100%;
  min-height: 32px;
  padding: 2px 6px;
  border-radius: 7px;
  color: inherit;
  font-size: 0.85rem;
  line-height: 1.15;
  text-align: start;
  cursor: pointer;
}

.slot:hover { background: #ffffff17; }
.slot.flagged { background: #ffc15e1f; box-shadow: inset 0 0 0 1px #ffc15e99; }
.slot small { flex: none; width: 2.2rem; color: var(--cockpit-dim); font-size: 0.72rem; }
.name { min-width: 0; overflow-wrap: anywhere; white-space: normal; }
.moving .lockable .name { color: var(--cockpit-dim); text-decoration: line-through; }
.vacant { color: #7d8e98; font-style: italic; }
.opens { display: flex; margin-inline-start: auto; color: var(--cockpit-dim); font-size: 0.8em; }

@container (width < 52rem) {
  .layout { grid-template: "wheel wheel" "left right" / 1fr 1fr; align-items: start; gap: 8px; padding: 8px; }
  .middle { justify-self: center; width: min(100%, 28rem); }
  .spoke-0, .spoke-1 { min-width: 0; max-width: none; }
}
