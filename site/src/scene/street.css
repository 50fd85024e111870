.night { fill: #171243; opacity: 0.93; }
.stars { stroke: #fff6d8; stroke-width: 3; stroke-linecap: round; }
.far { fill: #4d2560; opacity: 0.7; }
.near { fill: #301743; }
.windows { fill: #ffc766; }
.curb { fill: #1f0e2c; opacity: 0.55; }
.rangoli { fill: none; stroke: #ffe9c4; stroke-width: 3; stroke-linecap: round; opacity: 0.3; }
.rangoli path { stroke-width: 5; stroke-linejoin: round; }
.beads { stroke-width: 6; stroke-dasharray: 0 22; }
