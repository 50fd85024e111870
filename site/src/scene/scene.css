.stage { position: relative; grid-area: stage; }

.stage > svg {
  position: absolute;
  inset: 0;
  width: 100%;
  height: 100%;
  overflow: visible;
}

/* With a layer of its own, what moves is painted without the street behind it. */
.action { will-change: transform; }

.pointer { fill: var(--cream); stroke: var(--ink); stroke-width: 3; stroke-linejoin: round; }
.in-line { fill: #9a77ad; }
.line-length { fill: var(--cream); font-size: 21px; text-anchor: middle; }
