figure { margin: 0; }
svg { display: block; width: 100%; height: 5rem; overflow: visible; border-bottom: 1px solid #56406b; }

path {
  fill: rgb(255 182 39 / 0.3);
  stroke: var(--marigold);
  stroke-width: 1.5;
  vector-effect: non-scaling-stroke;
}

figcaption { display: flex; justify-content: space-between; margin-top: 0.2rem; color: #d3bfe3; font-size: 0.78rem; }
