.picker { grid-area: weddings; display: grid; gap: 0.25rem; }

button {
  display: flex;
  align-items: center;
  gap: 0.6rem;
  min-height: 2.6rem;
  padding: 0 0.7rem;
  border: 1px solid transparent;
  border-radius: 8px;
  background: #0f2a2d;
  color: var(--paper);
}

button:enabled:hover { background: var(--wall); }
button[aria-current="true"] { border-color: var(--brass); background: var(--wall); }
button :global(svg) { flex: none; color: var(--brass); }
.name { flex: 1; font: 1.05rem var(--font-heading); text-align: start; }
.best { color: #c4d6d2; font-size: 0.8rem; }
.best:empty { display: none; }
.perfect .best { color: #ffcf40; font-weight: 700; }

/* Only the icon and the name fade, so that the current wedding's mark and the results stay clear. */
button:disabled { opacity: 1; }
button:disabled :global(svg), button:disabled .name { opacity: 0.45; }

@media (max-width: 1099px) {
  .picker { grid-template-columns: repeat(5, 1fr); }
  button { justify-content: center; gap: 0.25rem; min-height: 2.4rem; padding: 0; }
  .name { display: none; }
}
