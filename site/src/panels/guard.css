.guard { display: contents; }
.unready :global(:is(button, select)) { opacity: 0.45; cursor: default; }
