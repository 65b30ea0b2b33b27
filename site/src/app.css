/* The board is as large as the window's height allows. It's 0.927 times as wide as it's high. */
main {
  display: grid;
  grid-template:
    "title stage desk" auto
    "weddings stage desk" 8rem
    "weddings stage lever" auto
    "help stage lever" 1fr
    / clamp(15rem, 19vw, 20rem) minmax(0, calc((100dvh - 2rem) * 0.927)) clamp(15rem, 19vw, 20rem);
  justify-content: center;
  align-items: start;
  gap: 1rem 1.25rem;
  min-height: 100dvh;
  padding: 1rem;
  outline: none;
  background: none;
  color: var(--paper);
}

header { grid-area: title; }
h1 { margin: 0; font: 2.4rem/1.05 var(--font-heading); }
h1 em { display: inline-block; color: var(--brass); }

.stage {
  grid-area: stage;
  position: relative;
  container-type: inline-size;
  overflow: hidden;
  border-radius: 14px;
  box-shadow: 0 0 0 2px var(--brass-dark);
}

.pressable {
  cursor: pointer;
  user-select: none;
  -webkit-user-select: none;
  -webkit-tap-highlight-color: transparent;
}

.stage.running { touch-action: none; }

/* This sits in the one corner that has no chute. */
.banner {
  position: absolute;
  top: 14%;
  left: 23%;
  translate: -50% -50%;
  margin: 0;
  padding: 0.2em 0.9em;
  border-radius: 2em;
  background: var(--brass);
  color: var(--night);
  font: italic 3.3cqw var(--font-heading);
  white-space: nowrap;
}

@media (max-width: 1099px) {
  main {
    grid-template:
      "stage title" "stage weddings" "stage desk" "stage lever" "stage help" 1fr
      / minmax(0, calc((100dvh - 1rem) * 0.927)) 22rem;
    gap: 0.5rem 1rem;
    padding: 0.5rem;
  }

  h1 { font-size: 1.5rem; text-align: center; }
}

@media (max-width: 1099px) and (orientation: portrait) {
  main {
    grid-template:
      "title" "weddings" "stage" "desk" "lever" "help"
      / minmax(0, max(24rem, (100svh - 21rem) * 0.927));
  }
}

/* An upright window is short if it can't hold the board and the 19rem or so of full-size panels, whose
   buttons are taller on a touch screen. The card and the lever ask for the container of that name. */
@media (orientation: portrait) and (max-height: calc(min(100vw - 1rem, 24rem) / 0.927 + 18.97rem)),
  (orientation: portrait) and (pointer: coarse) and (max-height: calc(min(100vw - 1rem, 24rem) / 0.927 + 19.7rem)) {
  main {
    --panels-height: 14.5rem;
    container: short / inline-size;
    grid-template-columns: minmax(0, 24rem);
    align-content: start;
    gap: 0.375rem;
    padding-top: 0.25rem;
  }

  h1 { font-size: 1.1rem; }

  .stage {
    justify-self: center;
    width: min(100%, max(300px, (100svh - var(--panels-height)) * 0.927));
  }

  /* The title gives up its place before the board has to shrink, and heads the help instead. */
  @media (max-height: 39.5rem) {
    main {
      --panels-height: 13rem;
      grid-template-areas: "weddings" "stage" "desk" "lever" "title" "help";
    }

    header { margin-top: 0.75rem; }
  }
}
