@import "stet/look";

@palette { color: #0b8277; gray: cool }

:root {
  --radius: 10px;

  /* The cockpit is dark in both themes, and these are its lights. */
  --glow: #4fe0cf;
  --glow-amber: #ffc15e;
  --glow-red: #ff8a80;
  --glow-violet: #c3b0ff;
  --cockpit: radial-gradient(ellipse at 50% 38%, #263843, #0e161c 70%);
  --cockpit-text: #e8eff2;
  --cockpit-dim: #93a4ae;
}

dialog form footer .danger { margin-inline-end: auto; }

/* The limit's buttons are at the right, at any height, so notices keep to the left of them. */
.toasts { --toasts-inset: auto auto 1rem 1rem; }
.toasts, #notices { max-width: min(30rem, 100% - 7rem); }

@media (width < 40rem) {
  #notices { margin-inline: 0 auto; }
}

@page { margin: 14mm; }

@media print {
  :root, body { color-scheme: light; background: white; }
}
