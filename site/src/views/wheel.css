.wheel {
  position: relative;
  container-type: inline-size;
  user-select: none;
}

.body { display: block; width: 100%; filter: drop-shadow(0 14px 18px #000a); }
.spoke { stroke: #6b7982; stroke-width: 1.5; }
.hub { stroke: #0a0e11; stroke-width: 3; }
.inset { fill: #090d10; }
.stitches { fill: none; stroke: #4fe0cf77; stroke-width: 1.2; stroke-dasharray: 5 5; }
.marker { fill: var(--glow); opacity: 0.8; }
.badge-ring { fill: #12181c; stroke: #8b9aa3; stroke-width: 2.5; }
.badge-arrow { fill: #b9c6cd; }

/* A unit is one of the 600 across the drawing, so these line up with it at any size. */
.window, .key {
  --unit: calc(100cqw / 600);
  position: absolute;
  left: calc(var(--x) * var(--unit));
  top: calc(var(--y) * var(--unit));
  width: calc(var(--width) * var(--unit));
  height: calc(var(--height) * var(--unit));
}

.window {
  --x: 165;
  --y: 95;
  --width: 270;
  --height: 140;
  overflow: hidden;
  border-radius: 2.4cqw;
  box-shadow: 0 0 0 0.5cqw #04070a, 0 0 7cqw #4fe0cf2b;
  font-size: max(2.6cqw, 10px);
}

.key {
  --width: 63;
  --height: 52;
  display: grid;
  place-content: center;
  justify-items: center;
  gap: 0.3cqw;
  min-height: 0;
  padding: 0;
  overflow: hidden;
  border-radius: 2.2cqw;
  background: linear-gradient(#323c44, #1d242a);
  box-shadow: inset 0 1px #ffffff26;
  color: var(--cockpit-text);
  font-size: 3.1cqw;
  line-height: 1;
  cursor: pointer;
  touch-action: manipulation;
  transition: box-shadow 0.15s, color 0.15s;
}

.key span { font-size: 2.1cqw; }
.key:active { background: #161c21; }
.key:hover, .key.lit { color: var(--glow); }
.key.lit { box-shadow: 0 0 0 2px var(--glow), 0 0 3cqw var(--glow); }

.key.holding::after {
  content: "";
  position: absolute;
  inset: 0;
  background: #4fe0cf55;
  transform-origin: bottom;
  animation: fill-up 500ms linear;
}

.at-map { --x: 70; --y: 266; }
.at-menu { --x: 137; --y: 266; }
.at-voice { --x: 70; --y: 322; }
.at-star { --x: 137; --y: 322; }
.at-back { --x: 394; --y: 266; --width: 58; }
.at-ok { --x: 394; --y: 322; --width: 58; }
.at-turn_left { --x: 456; --y: 340; --width: 37; --height: 34; }
.at-turn_right { --x: 497; --y: 340; --width: 37; --height: 34; }

.key.at-knob {
  --x: 460;
  --y: 266;
  --width: 70;
  --height: 70;
  border-radius: 50%;
  background:
    radial-gradient(closest-side, #2a333a 76%, #0a0e11 78% 82%, transparent 84%),
    repeating-conic-gradient(#9aa8b0 0 5deg, #3a444b 5deg 10deg);
}

@keyframes fill-up { from { transform: scaleY(0); } }
