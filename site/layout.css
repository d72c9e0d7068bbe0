/* Where the panels go, and how they give way as the window shrinks. Every size limit of the styles
   is here, with what stops fitting at it. The markup has one of its own, in src/state/screen.stet,
   which sets .small-screen.

   The views' sheets come after this one, so a rule here names a parent too, to outweigh theirs. */

/* The panels */

:root { --notebook-width: 23.5rem }

.page {
  display: grid;
  grid-template: "field tools" auto "field notebook" minmax(0, 1fr) / minmax(0, 1fr) var(--notebook-width);
  height: 100dvh;
}

.field {
  grid-area: field;
  display: grid;
  grid-template-rows: minmax(0, 1fr) auto;
  min-width: 0;
  min-height: 0;
}

.toasts { --toasts-inset: 0.75rem calc(var(--notebook-width) + 0.75rem) auto auto }

/* On a small screen, toasts keep to the notebook, so that they don't cover the map or the dial. */
.small-screen .toasts { --toasts-inset: auto 0.5rem 0.5rem auto }

@media (orientation: landscape) {
  .small-screen .toasts { max-width: calc(var(--notebook-width) - 1rem) }
}

/* The full notebook no longer leaves room for the dial beside it. */
@media (max-width: 60rem) {
  :root { --notebook-width: min(19.5rem, 50vw) }
  .page .notebook { padding: 0.6rem 0.9rem }
  .notebook > header { align-items: center; margin-bottom: 0.3rem }
  .notebook h1 { font-size: 1.25rem }

  /* On a tall screen it goes below, and scrolls by itself so that the map stays in view. */
  @media (orientation: portrait) {
    :root { --notebook-width: 0rem }
    .page { grid-template: "field" 62% "tools" auto "notebook" minmax(0, 1fr) / minmax(0, 1fr) }
    .toasts { --toasts-inset: auto 0.5rem 0.5rem auto }
  }
}

/* The notebook's three tabs no longer fit across it when one has a badge. */
@media (max-width: 39rem) and (orientation: landscape) {
  .notebook [role="tablist"] { gap: 0.6rem }
  .notebook .badge { margin-left: 0; padding-inline: 0.3rem }
}

/* The dial, which has three forms after the full one in dial.css, each tighter than the last */

/* Snug: the row of buttons can't keep its indent and still hold the volume slider. */
@media (max-width: 66rem) {
  .page .dial { --steps-margin: 0 0 0 -0.6rem }
}

/* Compact: the full knob and lanes would take too much from the scale's width or the map's height. */
@media (max-width: 60rem), (max-height: 32rem) {
  .page .dial {
    --knob-size: 5.6rem;
    --lane-height: 10px;
    --names-width: 3.7rem;
    --steps-margin: 0 0 0 0.3rem;
    gap: 0 0.1rem;
    padding: 0.3rem 1.1rem 0 0.5rem;
  }

  .dial .steps { gap: 0 }
  .dial .steps > button { height: 2rem; min-height: 0 }
  .dial .decade { font-size: 0.62rem }
  .lane .name { right: calc(100% + 0.35rem); font-size: 0.62rem }
  .lane i { width: 5.5px; border-width: 1px }
}

/* Cramped: with the notebook beside it, the row of buttons needs the room under the knob too. */
@media (max-width: 53rem) {
  @media (orientation: landscape) {
    .page .dial {
      --knob-size: 4.8rem;
      --steps-margin: 0 -0.6rem 0 0;
      grid-template-areas: "knob scale" "steps steps";
    }

    .steps > .icon { flex: none; width: 2.25rem; min-width: 0 }
    .steps > .small { flex-shrink: 9; min-width: 5.75rem; padding: 0 0.4rem; line-height: 1; white-space: normal }
  }

  /* The notice that there's no sound has to fit where the switch was, or it would shorten the map. */
  .volume small { font-size: 0.68rem; line-height: 1.1 }
}

/* The dial's words */

/* Fifteen years would crowd the ruler, so it prints every twentieth. */
@media (max-width: 72rem) {
  .decade:nth-child(even) { visibility: hidden }
}

/* On a ruler this short even those would touch, so it prints every fortieth. */
@container (max-width: 12.5rem) {
  .decade:nth-child(4n + 3) { visibility: hidden }
}

/* "Let the years run" no longer fits in the row of buttons, so only screen readers get the words. */
@media (max-width: 30rem) {
  .steps .words { position: absolute; width: 1px; height: 1px; overflow: hidden; clip-path: inset(50%) }
}

/* The captions */

/* At their full size, they would hide too much of the map. */
@media (max-width: 30rem), (max-height: 32rem) {
  .page .readout { top: 0.4rem; left: 0.4rem; min-width: 0; padding: 0.3rem 0.55rem }
  .readout .ground { font-size: 0.72rem }
  .readout .heard { font-size: 0.85rem; line-height: 1.3 }
}

/* The welcome */

/* With room to spare, it lies over the notebook, so that the first chorus can be seen beside it. */
@media (min-width: 70rem) {
  .page .welcome {
    align-content: center;
    width: var(--notebook-width);
    height: 100dvh;
    max-height: none;
    margin: 0 0 0 auto;
    padding: 1.6rem;
    border: 0;
    border-radius: 0;
  }

  .welcome h2 { font-size: 3.6rem; line-height: 1 }
}

/* Its margins and its title would leave too little room for the rest. */
@media (max-width: 30rem) {
  .page .welcome { padding: 1.25rem }
  .welcome h2 { font-size: 2rem }
}
