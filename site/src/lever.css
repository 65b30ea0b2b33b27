.lever-mount { grid-area: lever; touch-action: none; user-select: none; -webkit-user-select: none; }

.lever {
  display: flex;
  flex-direction: column;
  align-items: center;
  justify-content: center;
  gap: 0.5rem 1.25rem;
  width: 100%;
  height: auto;
  padding: 1rem;
  border: 2px solid var(--brass-dark);
  border-radius: 14px;
  background: var(--wall);
  color: var(--paper);
  white-space: normal;
  cursor: pointer;
}

.lever[aria-pressed="true"] { border-color: var(--brass); background: #1e4d50; }
.lever svg { flex: none; width: 11rem; height: auto; }
.words { display: grid; gap: 0.2rem; font-size: 0.85rem; text-align: center; }
.words kbd { background: var(--paper); color: var(--ink); }
.words strong { color: var(--brass); font: 1.5rem var(--font-heading); }

.scale { fill: none; stroke: var(--brass-dark); stroke-width: 8; stroke-dasharray: 2 10.4; }
.arm { fill: #cfd8d6; rotate: -38deg; transition: rotate 60ms; }
[aria-pressed="true"] .arm { rotate: 38deg; }
.knob { fill: #e0475b; }
.shine { fill: white; opacity: 0.45; }
.base { fill: var(--brass); }
.bolt { fill: var(--brass-dark); }

@media (hover: none) and (pointer: coarse) {
  .for-keys { display: none; }
}

@media (max-width: 1099px) {
  .lever { flex-direction: row; padding: 0.6rem 1rem; }
  .lever svg { width: 6.5rem; }
}

@container short (min-width: 0) {
  .lever { gap: 0.6rem; min-height: 3rem; padding: 0 0.5rem; border-radius: 10px; }
  .lever svg { width: 3.6rem; }
  .words { gap: 0; font-size: 0.8rem; line-height: 1.3; }
  .words strong { font-size: 1.1rem; }
}
