.arrival circle { fill: none; stroke-width: 4; }
.hint text { text-anchor: middle; }
.next rect { fill: white; stroke-width: 4; }
.next text { fill: var(--night); font-size: 19px; font-weight: 800; }
.later rect { fill: var(--night); stroke-width: 2; }
.later text { fill: var(--paper); font-size: 15px; }
