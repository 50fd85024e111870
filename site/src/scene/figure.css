.figure { --hair: #23161c; stroke-linecap: round; stroke-linejoin: round; }
.kind-grandfather { --hair: #ecebf0; }
.kind-child .head { scale: 0.9; translate: 0 5px; }
.torso, .cloth { fill: currentColor; }
.hair { fill: var(--hair); }
.plait { fill: none; stroke: var(--hair); stroke-width: 14; }
.fringe { fill: none; stroke: var(--hair); stroke-width: 9; }
.jasmine { fill: none; stroke: white; stroke-width: 7; stroke-dasharray: 0 8; }
.cap, .kurta { fill: #f6f1e6; }
.folds { fill: none; stroke: rgb(0 0 0 / 0.2); stroke-width: 2.5; }
.legs { stroke: #2d2440; stroke-width: 18; }
.arms { fill: none; stroke-width: 13; }
.kind-wrestler .arms { stroke-width: 22; }
.stripes { stroke: white; stroke-width: 6; opacity: 0.75; stroke-linecap: butt; }
.straps { fill: none; stroke: #2d2440; stroke-width: 8; }
.tie { fill: #c62843; }
.sash { fill: #ffd264; }
.cane { fill: none; stroke: #d7a869; stroke-width: 5; }
.ribbon { fill: none; stroke: white; stroke-width: 6; }
.medal { fill: #ffd54a; stroke: #b8860b; stroke-width: 2; }
.bobbing { animation: bob 0.26s ease-in-out infinite alternate; }
.kind-grandfather .bobbing { animation-duration: 0.6s; }

@keyframes bob { from { rotate: -2deg; } to { rotate: 2deg; } }
