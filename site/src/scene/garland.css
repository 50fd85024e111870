.wire { fill: none; stroke: #1c0c28; stroke-width: 2.5; }
.tint-0 { color: #ffe066; }
.tint-1 { color: #ff8fb5; }
.tint-2 { color: #9dff8a; }
.tint-3 { color: #8fdcff; }
.glass { fill: #4a3560; stroke: #1c0c28; stroke-width: 1.5; transition: fill 0.25s; }
.glow { fill: currentColor; opacity: 0; transition: opacity 0.25s; }
.lit .glass { fill: currentColor; stroke: white; }
.lit .glow { opacity: 0.35; }
