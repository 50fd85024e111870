.tint-0 { color: #ffb627; }
.tint-1 { color: #ff6f9f; }
.tint-2 { color: #6fd08a; }
.tint-3 { color: #6fc3ff; }
.flag { fill: currentColor; opacity: 0.6; }
.lamp { fill: #b85c2c; }
.flame { fill: #ffe066; }
.lamp-glow { fill: #ffb627; opacity: 0.16; }

/* A circle of dots, spreading outward, reads as a burst of sparks. */
.firework {
  fill: none;
  stroke: currentColor;
  stroke-width: 5;
  stroke-linecap: round;
  stroke-dasharray: 0 15;
  opacity: 0;
  animation: firework 5.2s ease-out infinite;
}

@keyframes firework {
  from { opacity: 1; scale: 0.1; }
  18% { opacity: 0.9; scale: 1; }
  32%, to { opacity: 0; scale: 1.15; }
}
