.pipe path { fill: none; stroke-linejoin: round; }
.shadow { stroke: #0a2124; stroke-width: 42; opacity: 0.6; }
.rim { stroke: var(--brass); stroke-width: 36; }
.bore { stroke: #0d2629; stroke-width: 30; }
.ribbon { stroke-width: 3.4; }
.dots { stroke: #a9d3cf; stroke-width: 3.5; stroke-dasharray: 0 12; stroke-linecap: round; }

.shut .rim { stroke: #3d5a55; }
.shut .bore { stroke: #123034; }
.shut :is(.ribbon, .dots) { opacity: 0.45; }
.loop .rim { stroke: #7fb0ac; }

.plate rect { fill: #0d2629; }
.plate text { fill: #a9d3cf; font-size: 11px; letter-spacing: 1.5px; text-anchor: middle; }

.dial { fill: var(--paper); stroke: var(--brass); stroke-width: 4; }
.arrow { fill: var(--night); stroke: var(--paper); stroke-width: 2; stroke-linejoin: round; transition: rotate 60ms; }
.pin { fill: var(--brass); }
.reversed .dial { fill: #05100f; }
.reversed .arrow { fill: var(--paper); stroke: #05100f; }
.gate[data-side="left"] .arrow { rotate: 52deg; }
.gate[data-side="right"] .arrow { rotate: -52deg; }

.spring circle { fill: #0d2629; stroke: #7fb0ac; stroke-width: 4; }
.spring path { fill: none; stroke: #d7efec; stroke-width: 2.5; stroke-linecap: round; stroke-linejoin: round; }
