/* The dialog is fixed at the top, so that its field stays still as the list shrinks. */
.picker { margin-top: 10vh; }
.picker :global(input) { width: 100%; }
.picker :global([role="listbox"]) { max-height: min(22rem, 45vh); overflow-y: auto; }
.effect { margin-inline-start: auto; }
