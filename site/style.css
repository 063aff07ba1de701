@import "stet/look";

@palette { color: #c8501f; gray: warm }

:root {
  --radius: 9px;
  --font-heading: "Iowan Old Style", "Palatino Linotype", Palatino, Georgia, "Liberation Serif", serif;
  --paper: #f7f1e4;
  --star: #a87200;
  background: var(--paper);
}

@media (prefers-color-scheme: dark) {
  :root { --paper: #191715; --star: #fab82a; }
}

body { background: none; }

.stars { display: inline-flex; color: var(--muted-foreground); font-size: 1.15rem; }
.earned { color: var(--star); }
.earned svg { fill: #fab82a; }
