.board { display: block; width: 100%; }
.wall { fill: var(--wall); }
.trellis { fill: none; stroke: #1a4347; }
.shelf { fill: #4a3323; }

.post-box rect { fill: var(--wax); stroke: var(--brass); stroke-width: 3; }
.post-box text { fill: var(--paper); font-size: 11px; letter-spacing: 1.5px; text-anchor: middle; }
