.seating { display: block; width: 100%; animation: appear 0.6s; }
text { fill: var(--ink); font-family: var(--font-heading); text-anchor: middle; }

.headline { fill: var(--paper); font-size: 40px; font-variant-numeric: lining-nums; }
.verdict { fill: #ffe1b0; font-size: 23px; font-style: italic; }

.shade { fill: black; opacity: 0.25; }
.cloth { fill: var(--paper); }
.house { font-size: 17px; }
.chairs { fill: none; stroke: var(--brass); stroke-width: 3; }
.plates { stroke: #cdbb98; stroke-width: 4; stroke-linecap: round; }
.name-card { fill: white; stroke: var(--brass); }
.surname { font-size: 17px; font-style: italic; }
.second-post text { font-size: 21px; font-style: italic; font-variant-numeric: lining-nums; }
.missed .surname { fill: #7d6f6a; text-decoration: line-through; }
.instead { fill: var(--wax); font-size: 15px; font-weight: 700; }

@keyframes appear {
  from { opacity: 0; }
}
