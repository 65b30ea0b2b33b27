.walls { fill: var(--paper); }
.roof { fill: none; stroke-width: 10; stroke-linecap: round; stroke-linejoin: round; }
.hutch { fill: #33261c; stroke: #8a6440; stroke-width: 4; }
.door { fill: #8a6440; }
.title { fill: var(--paper); font: 15px var(--font-heading); text-anchor: middle; }
.window { fill: #2a4346; }
.window.lit { fill: #ffcf40; stroke: #b97c08; stroke-width: 1.5; }

.receipt { fill: #c22b3e; stroke: white; stroke-width: 3; translate: 0 -44px; }
.receipt.right { fill: #23924a; }
.receipt path { fill: none; stroke-width: 4.5; stroke-linecap: round; stroke-linejoin: round; }

@media (prefers-reduced-motion: no-preference) {
  .receipt { animation: pop 0.4s cubic-bezier(0.3, 1.7, 0.6, 1); }
}

@keyframes pop {
  from { translate: 0 0; scale: 0.3; }
}
