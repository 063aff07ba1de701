.manual { width: min(46rem, 100% - 1.5rem); max-width: none; }
.manual header { display: flex; align-items: center; justify-content: space-between; }
.manual h2 { margin: 0; font-family: var(--font-heading); font-size: 1.6rem; }

.examples { display: grid; grid-template-columns: repeat(auto-fit, minmax(min(16rem, 100%), 1fr)); gap: 1rem; }
.examples figure { margin: 0; }
.examples :global(canvas) { border-radius: 10px; }
.examples figcaption { margin-top: 0.4rem; color: inherit; }
.manual li + li { margin-top: 0.4rem; }
