.shade { fill: black; opacity: 0.35; }
.paper { fill: #fffdf7; stroke-width: 3; }
.flap { fill: #f1e5cc; stroke: #cdbb98; }
.letter text { fill: var(--ink); font: italic 700 12px var(--font-heading); text-anchor: middle; }
.postmark { fill: none; stroke: #23585c; stroke-width: 2; }
