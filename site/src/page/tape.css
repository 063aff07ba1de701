.tape { padding: 0.8rem 1rem 1rem; }
.tape > header { margin-bottom: 0.5rem; }
.tape :global(table) { width: 100% !important; min-width: 0 !important; table-layout: auto; }
.tape :global(:is(th, td, .badge)) { white-space: normal; }
