.arrival { animation: arrive 0.4s ease-out; }
.spotlight { fill: #ffe9b0; opacity: 0; transition: opacity 0.12s; }
.turn .spotlight { opacity: 0.35; }
.backing { fill: #8a6a9e; opacity: 0.85; transition: fill 0.12s; }
.turn .backing { fill: #fff3dc; opacity: 1; }
.track { fill: none; stroke: #1c0c28; stroke-width: 15; stroke-linecap: round; }
.timer { fill: none; stroke: var(--marigold); stroke-width: 10; }
.timer.chewing { stroke: var(--mint); stroke-width: 6; }
.timer.urgent { stroke: #ff4d42; animation: throb 0.25s ease-in-out infinite alternate; }
.bowl-inside { fill: #35622b; }
.bowl { fill: #6ea446; stroke: #35622b; stroke-width: 2; }
.waiting-shell circle { stroke: #7a4511; stroke-width: 2; }
.opening { fill: #4f9a38; }
.tag rect { fill: #241130; stroke: #5d4473; stroke-width: 2; transition: fill 0.12s; }
.tag text { fill: var(--cream); font-size: 21px; font-weight: 700; text-anchor: middle; }
.dot { fill: none; stroke: #b9a3cc; stroke-width: 2; }
.dot.eaten { fill: var(--marigold); stroke: var(--marigold); }
.heart { fill: #ff5c8a; stroke: #241130; stroke-width: 2.5; }
.turn .tag rect { fill: var(--marigold); stroke: var(--cream); }
.turn .tag text { fill: var(--ink); }
.turn .dot { stroke: var(--ink); }
.turn .dot.eaten { fill: var(--ink); }

@keyframes arrive { from { opacity: 0; translate: 0 -24px; } }
@keyframes throb { to { stroke-width: 16; } }
