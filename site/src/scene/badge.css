svg { display: inline-block; width: 1.4em; height: 1.4em; margin-right: 0.25em; vertical-align: -0.35em; }
.ground { stroke: #241130; stroke-width: 2.5; stroke-linejoin: round; }
.glyph { fill: none; stroke: var(--ink); stroke-width: 5; stroke-linecap: round; }
.regular .ground { fill: var(--mint); }
.doubter .ground { fill: #9fd0ff; }
.doubter .glyph { stroke-width: 4.5; }
