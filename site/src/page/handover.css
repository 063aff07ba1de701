.handover { display: grid; align-items: start; gap: 1rem; }

.verdict { display: grid; gap: 0.75rem; padding: 1.4rem; }
.verdict h2 { font-size: 1.9rem; margin: 0; outline: none; }
.verdict p { margin: 0; font-size: 1rem; }
.verdict progress { width: 100%; }
.verdict :global(.stars) { font-size: 2.2rem; }
.verdict ul { display: grid; gap: 0.5rem; margin: 0 0 0.4rem; padding: 0; list-style: none; }
.verdict li { margin: 0; }

.findings li { display: grid; padding-left: 0.7rem; border-left: 3px solid var(--primary); }

.verdict .awards { padding-top: 0.9rem; border-top: 1px solid var(--border); font-size: 0.9rem; }
.awards li { display: grid; grid-template-columns: auto 1fr; align-items: center; gap: 0.5rem; }
.awards li:not(.earned) { color: var(--muted-foreground); }
.awards .earned span { color: var(--foreground); }

.verdict .expert { width: min(38rem, 100% - 1.5rem); max-width: none; }
.expert header { display: flex; align-items: center; justify-content: space-between; }
.verdict .expert h2 { font-size: 1.4rem; }
.expert :global(canvas) { margin: 0.75rem 0; border-radius: 10px; }
