/* layout.css says where the floor's parts go. */
aside { display: grid; gap: 1rem; }

.hopper { display: grid; gap: 0.4rem; padding: 0.8rem 1rem; }
.gauge { display: flex; gap: 2px; }
.gauge span { flex: 1; height: 0.8rem; border-radius: 2px; background: var(--muted); transition: background 400ms; }
.gauge .full { background: #9c917c; }
.gauge .par { margin-left: 4px; box-shadow: -4px 0 0 -1px var(--primary); }
