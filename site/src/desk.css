.desk {
  grid-area: desk;
  display: grid;
  align-content: start;
  gap: 0.9rem;
  padding: 1.4rem 1.2rem;
  border-radius: 6px;
  outline: 1px solid var(--brass);
  outline-offset: -7px;
  background: var(--paper);
  color: var(--ink);
  text-align: center;
}

h2 { margin: 0; font: italic 1.55rem var(--font-heading); }

.tally { display: grid; grid-template-columns: repeat(3, 1fr); gap: 0; margin: 0; }
.tally div { display: flex; flex-direction: column-reverse; }
.tally dt { margin: 0; color: #6d5a55; font-size: 0.75rem; }
.tally dd { margin: 0; font: 1.9rem/1.1 var(--font-heading); font-variant-numeric: lining-nums; }

.buttons { display: grid; gap: 0.5rem; }

@media (max-width: 1099px) {
  .desk { grid-template-columns: 1fr 11rem; align-items: center; gap: 0.5rem; padding: 0.8rem; outline-offset: -4px; }
  h2 { font-size: 1.15rem; }
  .tally dd { font-size: 1.4rem; }
  .buttons { grid-column: 1 / -1; grid-auto-flow: column; }
}

@container short (min-width: 0) {
  .desk { gap: 0.25rem; padding: 0.3rem 0.4rem 0.4rem; outline: none; }
  h2 { font-size: 1rem; }
  .tally dt { line-height: 1.1; }
  .tally dd { font-size: 1.15rem; line-height: 1; }
}
