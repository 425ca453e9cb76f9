.app { max-width: 100rem; margin: 0 auto; padding: 0 20px 24px; }
.desk { display: grid; grid-template-columns: minmax(0, 1fr) 19.5rem; align-items: start; gap: 20px; }
main, .panel { display: grid; grid-template-columns: minmax(0, 1fr); gap: 12px; margin: 0; padding: 0; }

@media (width < 60rem) {
  .app { padding-inline: 10px; }
  .desk { grid-template-columns: minmax(0, 1fr); }
  .views { flex-wrap: wrap; row-gap: 0; }
}

@media screen {
  .on-paper { display: none; }
}

@media print {
  .app { padding: 0; }
  .app > :global(:not(.on-paper)) { display: none; }
}
