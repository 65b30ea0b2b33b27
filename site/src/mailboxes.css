.walls { fill: var(--paper); }
.roof { fill: none; stroke-width: 10; stroke-linecap: round; stroke-linejoin: round; }
.hutch { fill: #33261c; stroke: #8a6440; stroke-width: 4; }
.door { fill: #8a6440; }
.title { fill: var(--paper); font: 15px var(--font-heading); text-anchor: middle; }
.window { fill: #2a4346; }
.window.lit { fill: #ffcf40; stroke: #b97c08; stroke-width: 1.5; }
