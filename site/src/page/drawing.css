.drawable { cursor: crosshair; touch-action: none; }
.drawable:focus-visible { outline: 3px solid #fab82a; outline-offset: -3px; }

.site-note { margin: 0; padding: 0.2rem var(--inset) 0; }
.site-note strong { color: var(--primary-text); }
