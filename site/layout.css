/* The layouts of a job's screen, and the windows that get each. All its breakpoints are here. A rem
   is 16 pixels, unless the player has chosen another size of text.

   The window is                                  The dials are        The bed's buttons are
   wide: over 60rem
     and over 35rem tall                          beside the bench     under the bed
     and up to 35rem tall                         beside the bench     beside the bed
   narrow: up to 60rem
     and upright, or under 35rem wide             under the picture    under the bed
     and landscape, with no room for both         under the picture    beside the bed
     and landscape, with room for both            beside the picture   beside the bed

   What a stylesheet can't do, it asks for by a flag on :root, which src/page/layout.stet reads:

   --narrow               The picture has its name, and is there even while the bed is open.
   --buttons-beside-bed   The bed is drawn small, and its panel is .side-by-side (see bench.css).
   --small-bed            The bed is drawn small, so its labels are larger once it's stretched to fit.
   --small-specimen       So is a printed test.

   The breakpoints stay out of the script, which hears of a new size only after the browser has laid
   the page out, and so too late to keep the player's place in it. */

.floor {
  /* A small picture's width over its height. A large one is flatter, so it fits the same room. */
  --aspect: 1.25;
}

/* As narrow as a phone, in any layout. The pictures go by pixels, since their labels don't grow
   with the text, and the words go by rems. */

@media (width < 600px) {
  :root { --small-bed: yes; --small-specimen: yes; }
}

@media (width <= 37.5rem) {
  /* The buttons at the top of the workshop share a row above its title. */
  #top { gap: 0.3rem 0; justify-content: space-between; }
  #top > .ghost { padding-inline: 0.4rem; }
  #top hgroup { order: 1; flex-basis: 100%; }

  .toolbar > .primary { flex-basis: 100%; }
}

/* Wide */

@media (width > 60rem) {
  @media (height <= 35rem) {
    :root { --buttons-beside-bed: yes; }
  }

  /* The tape measure is under the bench, and the dials are beside both. */
  .floor {
    --inset: 1rem;

    display: grid;
    grid-template: auto 1fr / minmax(0, 1fr) 25rem;
    align-items: start;
    gap: 1rem;
  }

  .floor > aside { grid-row: span 2; }
  .bench > .stacked { display: flex; flex-direction: column; }
  .handover { grid-template-columns: minmax(0, 1fr) 25rem; }
}

/* Narrow */

@media (width <= 60rem) {
  :root { --narrow: yes; }

  @media (orientation: landscape) {
    :root { --small-specimen: yes; }
  }

  /* Side by side, the bed needs 17rem, its buttons 15rem and the page's margins 2rem. */
  @media (orientation: landscape) and (width >= 35rem) {
    :root { --buttons-beside-bed: yes; }
  }

  /* --name-height is that of the list that names the picture, with its margins. */
  .floor { --inset: 0rem; --name-height: 2.75rem; }
  .floor > aside { margin-bottom: 1rem; }
  .floor .bed { border-radius: 12px; }
  .drawable { max-width: calc((100svh - 1rem) * var(--aspect)); margin-inline: auto; }
  .handover { grid-template-columns: minmax(0, 1fr); }

  /* The picture stays in view while the dials are turned. It couldn't leave a box to do so, so the
     bench has none, and the floor places its parts. */
  .bench, .bench > .stacked { display: contents; }

  /* Its name goes below it, or beside it if there's room. */
  .exhibit {
    position: sticky;
    top: 0;
    z-index: 5;
    display: flex;
    flex-wrap: wrap;
    align-items: center;
    justify-content: center;
    border-radius: 12px;
    background: #15395b;
  }

  .exhibit .specimen { width: auto; max-width: 100%; }

  .exhibit select {
    width: auto;
    min-height: 0;
    height: calc(var(--name-height) - 0.5rem);
    margin: 0.25rem;
    padding-block: 0;
    font-weight: 600;
  }

  /* There's room for both if the dials, the gap and the margins, which need 21rem, leave enough for
     a picture that's half as wide as the window, or else half as tall. This block and the next are
     each other's opposites, so change them together. */
  @media (orientation: landscape) and ((width >= 42rem) or ((width >= 35rem) and (aspect-ratio >= 8/5))) {
    .floor {
      /* Half the window's width, or half its height with a little to spare for rounding. */
      --picture-min-width: min(50vw, 50svh * var(--aspect) + 0.5svh);

      display: grid;
      grid-template-columns: minmax(var(--picture-min-width), 1fr) minmax(18rem, 1fr);
      grid-template-areas: "tabs tabs" "panel panel" "shapes shapes" "dials dials" "tape tape";
      align-items: start;
      column-gap: 1rem;
    }

    /* The draft fills the panel's row, and a test's tab fills those of the line and the buttons. */
    .floor.pictured {
      grid-template-areas:
        "tabs    tabs"
        "panel   panel"
        "picture line"
        "picture buttons"
        "picture shapes"
        "picture dials"
        "picture tape";
    }

    .bench > [role=tablist] { grid-area: tabs; }
    .bench > [role=tabpanel] { grid-area: panel; }
    .exhibit { grid-area: picture; }
    .will-test { grid-area: line; }
    .stacked > .toolbar { grid-area: buttons; }
    .kit { grid-area: shapes; }
    .floor > aside { grid-area: dials; }
    .tape { grid-area: tape; }

    /* The draft is still stacked just after a phone is turned, until the script hears of it. */
    .drafting .bench > .stacked { display: flex; flex-direction: column; }

    .specimen { max-height: calc(100svh - var(--name-height)); }

    /* The whole picture has to come into view before the first dial does, so the shapes take up
       whatever is left of its height, after the legend and all that's between them and that dial. */
    .pictured .kit {
      --picture-height: min(100svh, 50vw / var(--aspect) + var(--name-height));
      --shapes-to-dial: 12.5rem;

      align-content: center;
      min-height: calc(var(--picture-height) - var(--shapes-to-dial) - var(--legend-height, 0rem));
    }

    .floor:not(.drafting) { --legend-height: 3.5rem; }
  }

  /* With no room for both, the dials scroll under the picture. */
  @media not ((orientation: landscape) and ((width >= 42rem) or ((width >= 35rem) and (aspect-ratio >= 8/5)))) {
    .floor {
      /* The most that the picture and its name can cover, and half a rem more. */
      --covered: calc(min(100vw / var(--aspect), 50svh) + var(--name-height) + 0.5rem);

      display: flex;
      flex-direction: column;
    }

    .specimen { max-height: 50svh; }
    .exhibit + aside { margin-top: 1rem; }

    /* A control that comes after the picture stops clear of it when it gets the focus. */
    .pictured :is(aside, .tape) *, .floor:not(.drafting) .toolbar * { scroll-margin-top: var(--covered); }
  }
}
