.board { display: block; width: 100%; }

/* A finger that lands on an envelope mustn't lose its grip when that envelope goes. */
.board > :global(*) { pointer-events: none; }

.wall { fill: var(--wall); }
.trellis { fill: none; stroke: #1a4347; }
.shelf { fill: #4a3323; }

.post-box rect { fill: var(--wax); stroke: var(--brass); stroke-width: 3; }
.post-box text { fill: var(--paper); font-size: 11px; letter-spacing: 1.5px; text-anchor: middle; }
.post-box .waiting { font: 32px var(--font-heading); font-variant-numeric: lining-nums; }
