.wheel { transition: rotate 0.3s cubic-bezier(0.3, 1.3, 0.6, 1); }
.disc, .hub { fill: currentColor; }
.spokes, .hub { stroke: #0005; stroke-width: 2.5; }
.hole { fill: #000a; }
