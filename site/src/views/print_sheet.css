.paper {
  padding: clamp(12px, 4vw, 48px);
  border: 1px solid var(--border);
  border-radius: 4px;
  background: white;
  box-shadow: 0 6px 24px #0000001a;
}

.printout { --background: white; color: black; font-size: 9pt; line-height: 1.3; }
h1 { margin: 0; font-size: 18pt; }
h2 { display: flex; flex-wrap: wrap; align-items: baseline; justify-content: space-between; margin: 0 0 3pt; font-size: 11pt; }
h2.part { margin-top: 18pt; break-after: avoid; }
h3 { margin: 0 0 1pt; font-size: 8.5pt; }
p { margin: 0; }
small { color: #555; font-size: 7.5pt; font-weight: 400; }

.legend { display: flex; flex-wrap: wrap; gap: 2pt 18pt; margin-top: 3pt; }
.times { margin-bottom: 4pt; break-after: avoid; }
.mode { margin-top: 11pt; break-inside: avoid; }
.exit { overflow-wrap: anywhere; }
.exit strong { color: black; font-size: 9pt; }
.noted { margin-top: 4pt; overflow-wrap: anywhere; break-inside: avoid; }
.target { display: inline-block; }

/* The boxes lie as the controls do on the wheel, with a gap for its hub. */
.pad {
  display: grid;
  grid-template: "map menu . back knob" "voice star . ok knob" / 1fr 1fr 6pt 1fr 1fr;
  gap: 3pt;
}

.box { min-width: 0; padding: 3pt 5pt; border: 0.75pt solid #888; border-radius: 6pt; overflow-wrap: anywhere; }
.box p { display: grid; grid-template-columns: 24pt 1fr; align-items: baseline; }
.box-map { grid-area: map; }
.box-menu { grid-area: menu; }
.box-voice { grid-area: voice; }
.box-star { grid-area: star; }
.box-back { grid-area: back; }
.box-ok { grid-area: ok; }
.box-knob { grid-area: knob; }

.printout :global(:is(td, th)) { height: auto; padding-block: 1.5pt; font-size: 9pt; }

@media screen and (width < 40rem) {
  .pad { grid-template: "map menu" "voice star" "back knob" "ok knob" / 1fr 1fr; }

  /* The ways and their warnings stay in view. The table sets its columns' widths inline. */
  .press-counts :global(:is(td, th)) { width: auto !important; min-width: 0 !important; padding-inline: 3px; white-space: normal; }
  .press-counts :global(th:last-child) { width: 40% !important; }
  .press-counts :global(td:first-child) { overflow-wrap: anywhere; }
}
