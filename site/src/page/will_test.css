.will-test { display: grid; margin: 0; font-weight: 600; }
.will-test span { grid-area: 1 / 1; }

/* With the bed, it has room for its longest text, so nothing moves as it changes. */
:global(.drawable) ~ .will-test { padding: 0.6rem var(--inset) 0; }
:global(.drawable) ~ .will-test::after { content: attr(data-longest); grid-area: 1 / 1; visibility: hidden; }
