.help { grid-area: help; display: grid; gap: 1rem; color: #c4d6d2; font-size: 0.9rem; }
ul { display: grid; gap: 0.7rem; margin: 0; padding: 0.25rem 0 0; list-style: none; }
li { display: grid; grid-template-columns: auto 1fr; gap: 0.6rem; margin: 0; line-height: 1.4; }
li :global(svg) { margin-top: 0.15rem; color: var(--brass); }
b { color: var(--paper); }

.settings { display: flex; gap: 0.5rem; }
button { flex: 1; border: 1px solid #35585a; background: none; color: #9db5b1; }
button[aria-pressed="true"] { border-color: var(--brass-dark); background: var(--wall); color: var(--paper); }

/* On a laptop, it's the sentences that run below the edge. On a phone, even on its side, they keep
   the settings away from the thumb that's on the lever. */
@media (orientation: landscape) and (min-height: 30rem) {
  .settings { order: -1; }
}
