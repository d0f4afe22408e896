.berth { cursor: pointer; }
.area { fill: currentColor; fill-opacity: 0; }
.free .area { fill-opacity: 0.1; }
.area.aimed, .berth:hover .area { fill-opacity: 0.2; stroke: currentColor; stroke-dasharray: 4 3; }
.tag { fill: var(--plate); stroke: currentColor; }
text { fill: currentColor; font-size: 14px; }
.free .tag { fill: currentColor; }
.free text { fill: var(--plate); }
.barred .tag { stroke-dasharray: 2 2; }
.barred text { font-style: italic; }
