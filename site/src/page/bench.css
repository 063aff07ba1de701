.bench :global([role=tablist]) { margin: 0; padding: 0 1rem; overflow-x: auto; }
.bench :global([role=tabpanel]) { margin: 0; padding: 0; }

/* The "Will test" line is last in its panel's markup, but is shown right after the bed. */
.bench :global(:is([role=tablist], .drawable, .exhibit, .will-test)) { order: -1; }

/* The buttons are beside the bed, where a thumb can also scroll. Otherwise the panel is .stacked,
   and layout.css places it. */
.side-by-side {
  --inset: 0.75rem;

  /* The bed is as tall as the window, less 3rem for the tabs. It's never under 17rem wide for that,
     since its pegs are 20 pixels apart at 16.5rem. */
  --bed-width: max(17rem, (100svh - 3rem) * var(--aspect));

  /* The line, the note and the buttons at their tallest, which is at the folly. */
  --buttons-height: 19.5rem;

  display: grid;
  grid-template:
    "bed line" auto
    "bed note" auto
    "bed buttons" 1fr
    / minmax(0, var(--bed-width)) minmax(15rem, 1fr);
  align-items: start;
}

.side-by-side > :global(.will-test) { grid-area: line; }
.side-by-side > :global(.site-note) { grid-area: note; }
.side-by-side > :global(.toolbar) { grid-area: buttons; }

/* When the bed is scrolled to, up to 2.75rem of the tabs stay in sight, if the buttons leave room. */
.side-by-side > :global(.drawable) {
  grid-area: bed;
  margin-bottom: 0.75rem;
  scroll-margin-top: clamp(0rem, 100svh - var(--buttons-height), 2.75rem);
}

/* The path's words come last, since they can run to any length. */
.side-by-side :global(.route) { order: 1; }
.side-by-side .primary { flex-basis: 100%; }

.kit { border-top: 1px solid var(--border); }
.shape { width: 1.5rem; height: 1.35rem; stroke: var(--primary-text); stroke-width: 0.8; stroke-linecap: round; }

.legend { display: flex; flex-wrap: wrap; gap: 0.2rem 1rem; }
.legend [class]::before { content: ""; display: inline-block; width: 1.4rem; margin-right: 0.4rem; vertical-align: middle; }
.legend .plan::before { border-top: 2px dashed #3d9bd1; }
.legend .forecast::before { border-top: 3px solid #f2661f; }
.legend .concrete::before { border-top: 8px solid #bdb39e; border-radius: 4px; }
