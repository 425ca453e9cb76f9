/* The dialog is fixed at the top, so that its field stays still as the list shrinks. */
.picker { margin-top: 10vh; }
.effect { margin-inline-start: auto; }
