.eyes { stroke: #23161c; stroke-width: 8; }
.line { fill: none; stroke: #23161c; stroke-width: 3.5; }
.mouth { fill: #551521; }
.tongue { fill: #f0707c; }
.blush { fill: #f0505c; opacity: 0.45; }
.whiskers { fill: #23161c; }
.old .whiskers { fill: #ecebf0; }
.bearded .puff { fill: none; }
.glasses { fill: rgb(255 255 255 / 0.2); stroke: #3a2438; stroke-width: 2.5; }
.bindi { fill: #d0182e; }
.cheeks { animation: chew 0.26s ease-in-out infinite alternate; }
.old .cheeks { animation-duration: 0.6s; }

@keyframes chew { to { scale: 0.88 1; } }
