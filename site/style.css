@import "stet/look";

@palette { color: #c8501f; gray: warm }

:root {
  --radius: 9px;
  --font-heading: "Iowan Old Style", "Palatino Linotype", Palatino, Georgia, "Liberation Serif", serif;
  --paper: #f7f1e4;
  --star: #a87200;
  background: var(--paper);
}

@media (prefers-color-scheme: dark) {
  :root { --paper: #191715; --star: #fab82a; }
}

body { background: none; }

.stars { display: inline-flex; color: var(--muted-foreground); font-size: 1.15rem; }
.earned { color: var(--star); }
.earned svg { fill: #fab82a; }

/* A job's screen */

.workshop { width: min(100% - 2rem, 76rem); margin: 0 auto; padding: 1rem 0 3rem; }
.workshop > header { display: flex; flex-wrap: wrap; align-items: center; gap: 0.5rem 1rem; margin-bottom: 1rem; }
.workshop hgroup { flex: 1 1 18rem; }
.workshop h1 { font-size: 1.7rem; line-height: 1.1; }
.workshop hgroup p { margin: 0; }

.panel {
  min-width: 0;
  overflow: hidden;
  border: 1px solid var(--border);
  border-radius: 14px;
  background: var(--card);
}

.bed { display: block; width: 100%; height: auto; }
.drawable { cursor: crosshair; touch-action: none; }
.drawable:focus-visible { outline: 3px solid #fab82a; outline-offset: -3px; }

/* The line goes right under the bed. It has room for its longest text, so nothing moves as it changes. */
.bench :is([role=tablist], .drawable, .exhibit, .will-test) { order: -1; }
.will-test { display: grid; margin: 0; font-weight: 600; }
.will-test span { grid-area: 1 / 1; }
.drawable ~ .will-test { padding: 0.6rem 1rem 0; }
.drawable ~ .will-test::after { content: attr(data-longest); grid-area: 1 / 1; visibility: hidden; }

.site-note { margin: 0; padding: 0.2rem 1rem 0; }
.site-note strong { color: var(--primary-text); }

.toolbar { display: flex; flex-wrap: wrap; align-items: center; gap: 0.5rem; padding: 0.7rem 1rem; }
.toolbar > p { flex: 1 1 9rem; margin: 0; }

.floor {
  display: grid;
  grid-template: auto 1fr / minmax(0, 1fr) 25rem;
  align-items: start;
  gap: 1rem;
}

.floor > aside { display: grid; grid-row: span 2; gap: 1rem; }
.panel > header { display: flex; align-items: baseline; justify-content: space-between; gap: 1rem; }
.panel h2 { font-family: var(--font-heading); font-size: 1.2rem; }

.bench [role=tablist] { margin: 0; padding: 0 1rem; overflow-x: auto; }
.bench [role=tabpanel] { display: flex; flex-direction: column; margin: 0; padding: 0; }
.kit { border-top: 1px solid var(--border); }
.shape { width: 1.5rem; height: 1.35rem; stroke: var(--primary-text); stroke-width: 0.8; stroke-linecap: round; }

.legend { display: flex; flex-wrap: wrap; gap: 0.2rem 1rem; }
.legend [class]::before { content: ""; display: inline-block; width: 1.4rem; margin-right: 0.4rem; vertical-align: middle; }
.legend .plan::before { border-top: 2px dashed #3d9bd1; }
.legend .forecast::before { border-top: 3px solid #f2661f; }
.legend .concrete::before { border-top: 8px solid #bdb39e; border-radius: 4px; }

.tape { padding: 0.8rem 1rem 1rem; }
.tape table { width: 100% !important; min-width: 0 !important; table-layout: auto; }
.tape :is(th, td, .badge) { white-space: normal; }
.tape > header { margin-bottom: 0.5rem; }

.hopper { display: grid; gap: 0.4rem; padding: 0.8rem 1rem; }
.gauge { display: flex; gap: 2px; }
.gauge span { flex: 1; height: 0.8rem; border-radius: 2px; background: var(--muted); transition: background 400ms; }
.gauge .full { background: #9c917c; }
.gauge .par { margin-left: 4px; box-shadow: -4px 0 0 -1px var(--primary); }

@media (max-width: 37.5rem) {
  .workshop > header { gap: 0.3rem 0; justify-content: space-between; }
  .workshop > header > .ghost { padding-inline: 0.4rem; }
  .toolbar > .primary { flex-basis: 100%; }
  .workshop hgroup { order: 1; flex-basis: 100%; }
}

/* In a narrow window the dials are below the test, so its picture stays in view while they're turned. */
@media (max-width: 60rem) {
  .floor { display: flex; flex-direction: column; align-items: stretch; gap: 0 1rem; }
  .floor > aside { grid-row: auto; margin-bottom: 1rem; }
  .bench, .bench [role=tabpanel] { display: contents; }
  .floor .bed { border-radius: 12px; }
  .drawable { max-width: calc((100svh - 1rem) * 1.25); margin-inline: auto; }
  .bench :is(.toolbar, .site-note, .will-test) { padding-inline: 0; }

  /* The picture's name goes below it, or beside it if there's room. */
  .exhibit {
    position: sticky;
    top: 0;
    z-index: 5;
    display: flex;
    flex-wrap: wrap;
    align-items: center;
    justify-content: center;
    border-radius: 12px;
    background: #15395b;
  }

  .specimen { width: auto; max-width: 100%; max-height: 50svh; }
  .exhibit select { width: auto; min-height: 0; height: 2.25rem; margin: 0.25rem; padding-block: 0; font-weight: 600; }
  .exhibit + aside { margin-top: 1rem; }

  /* The picture is at most four fifths as tall as it's wide, and the focus has to stop below its name. */
  .floor { --covered: calc(min(80vw, 50svh) + 3.25rem); }
  .bench:has(.specimen) .toolbar *, .floor:has(.specimen) :is(aside, .tape) * { scroll-margin-top: var(--covered); }
}

/* Sideways, all that follows the picture goes beside it. That's only where the dials' 18rem leave
   room for a picture that's half the window's width or half its height. */
@media (min-width: 42rem) and (max-width: 60rem) and (orientation: landscape),
  (min-width: 35rem) and (max-width: 60rem) and (min-aspect-ratio: 8/5) {
  .floor {
    --covered: 0rem;
    display: grid;
    grid-template: none / minmax(min(50vw, 63svh), 1fr) minmax(18rem, 1fr);
    align-items: start;
  }

  .exhibit + aside { margin-top: 0; }
  :where(.floor, .bench, .bench [role=tabpanel]) > * { grid-column: 1 / -1; }

  /* Its rows are those of the blank line, the legend, the shapes, the dials and the tape measure. */
  .exhibit { grid-area: span 5 / 1; }
  .specimen { max-height: calc(100svh - 2.75rem); }
  .bench:has(.specimen) :is(.toolbar, .will-test), .floor:has(.specimen) :is(.kit, aside, .tape) { grid-column: 2; }
  .floor :is(.kit, aside, .tape) { order: 1; }

  /* The whole picture has to come into view before the first dial does. That's 12.5rem below the
     shapes, so they take up the rest of the picture's height, less the legend's if it's there. */
  .floor:has(.specimen) .kit { align-content: center; min-height: calc(min(100svh, 40vw + 2.75rem) - 12.5rem - var(--legend, 0rem)); }
  .bench:has(.specimen) { --legend: 3.5rem; }
}

/* On a sideways phone the bed's buttons go beside it, where a thumb can also scroll. The bed is 1.25
   times as wide as it's tall, and its pegs are 20 pixels apart at 16.5rem. The path's words come
   last, since they can run to any length. */
.bench .sideways[role=tabpanel] {
  display: grid;
  grid-template: auto auto 1fr / minmax(0, max(17rem, (100svh - 3rem) * 1.25)) minmax(15rem, 1fr);
  align-items: start;
}

.bench .sideways[role=tabpanel] > * { grid-column: 2; padding-inline: 0.75rem; }
.bench .sideways[role=tabpanel] > .drawable { grid-area: 1 / 1 / -1; margin-bottom: 0.75rem; padding: 0; }
.sideways .primary { flex-basis: 100%; }
.sideways .route { order: 1; }

/* When the bed is scrolled to, the tabs stay in sight too, if the buttons leave room for them. */
.sideways .drawable { scroll-margin-top: clamp(0rem, 100svh - 19.5rem, 2.75rem); }
