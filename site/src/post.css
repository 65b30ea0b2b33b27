.shade { fill: black; opacity: 0.35; }
.paper { fill: #fffdf7; stroke-width: 3; }
.flap { fill: #f1e5cc; stroke: #cdbb98; }
.letter text { fill: var(--ink); font: italic 700 12px var(--font-heading); text-anchor: middle; }

.tray rect { fill: #0d2629; stroke: #7fb0ac; stroke-width: 2; }
.tray path { fill: none; stroke: #7fb0ac; stroke-width: 6; stroke-linecap: round; }
.others { fill: var(--paper); font-size: 30px; font-weight: 800; text-anchor: middle; }
.label { fill: #a9d3cf; font-size: 13px; letter-spacing: 1.5px; text-anchor: middle; }
