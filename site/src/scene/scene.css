.stage { position: relative; }

.stage > svg {
  position: absolute;
  inset: 0;
  width: 100%;
  height: 100%;
  overflow: visible;
}

/* With a layer of its own, what moves is painted without the street behind it. */
.action { will-change: transform; }
