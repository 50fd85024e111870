.crust { fill: var(--crust); stroke: #8a4f14; stroke-width: 3; stroke-linejoin: round; }
.hollow { fill: #6b3a14; }
.potato { fill: #f6dc96; }
.chickpea { fill: #cf8f3c; }
.shine { fill: none; stroke: #ffe7ad; stroke-width: 4; stroke-linecap: round; }
.sog { fill: #4a3a10; }
.crack { fill: none; stroke: var(--ink); stroke-width: 3; stroke-linejoin: round; }
.liking { stroke: var(--cream); stroke-width: 3; stroke-dasharray: 8 6; }
.wave { fill: #6fbe4a; opacity: 0.92; animation: ripple 0.7s linear infinite; }
.herb { fill: #2c7030; }
.stream { fill: none; stroke: #7fce58; stroke-width: 8; stroke-linecap: round; }
.handle { stroke: #c9cfdb; stroke-width: 6; stroke-linecap: round; }
.cup { fill: #dfe4ee; stroke: #7c8498; stroke-width: 2; }
.pani { fill: #6fbe4a; }
.ladle { transition: rotate 0.12s; }
.ladle.tipped { rotate: -32deg; }
.ladle.big { scale: 1.35; translate: -10px -8px; }
.big .cup { fill: #f2c14e; stroke: #8a5a14; }
.big .handle { stroke: #f2c14e; }
.stream.wide { stroke-width: 14; }
.thick .crust { fill: #d98a26; stroke: #b86d1a; stroke-width: 11; }
.straining { animation: strain 0.09s linear infinite alternate; }

.percent {
  fill: white;
  stroke: #1d4019;
  stroke-width: 6;
  stroke-linejoin: round;
  paint-order: stroke;
  font-size: 29px;
  font-weight: 800;
  text-anchor: middle;
}

@keyframes ripple { to { translate: 60px 0; } }
@keyframes strain { from { rotate: -2.5deg; } to { rotate: 2.5deg; scale: 1.04; } }
