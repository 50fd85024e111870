.shadow { fill: #1c0c28; opacity: 0.35; }
.cane { fill: none; stroke: #d9a866; stroke-width: 7; stroke-linecap: round; }
.skirt { fill: #c42536; }
.hem { fill: none; stroke: #ffd264; stroke-width: 4; }
.top { fill: #e8434a; }
.tray { fill: #cdd3df; stroke: #8b93a7; stroke-width: 3; }
.marigolds { fill: none; stroke: #ffa41c; stroke-width: 13; stroke-linecap: round; stroke-dasharray: 0 14; }
.sign { fill: #ffe9a8; font: 700 22px var(--font-heading); letter-spacing: 3px; text-anchor: middle; }
.clay { fill: #a8522a; }
.pani { fill: #6fbe4a; stroke: #c9703f; stroke-width: 5; }
.paint { fill: none; stroke: #ffe9c4; stroke-width: 3; stroke-linejoin: round; }
.mint { fill: #3f9b45; }
.puri { fill: var(--crust); stroke: #9a5a18; stroke-width: 2; }
.glint { fill: none; stroke: #ffe7ad; stroke-width: 2.5; stroke-linecap: round; }
.basket { fill: #8a5a2b; stroke: #5e3a17; stroke-width: 2; }
.thick .puri { fill: #d98a26; stroke: #6b3a14; stroke-width: 5; }
.label { fill: #ffe9a8; font-size: 17px; font-weight: 800; text-anchor: middle; }
.aerial { stroke: #dfe4ee; stroke-width: 3; stroke-linecap: round; }
.case { fill: #2aa8b8; stroke: #12454f; stroke-width: 3; }
.speaker { fill: var(--cream); }
.grille { stroke: #12454f; stroke-width: 3; stroke-linecap: round; }
.knobs { stroke: var(--cream); stroke-width: 10; stroke-linecap: round; }
