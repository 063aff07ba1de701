@import "stet/look";
@import "./layout.css";

@palette { color: #c8501f; gray: warm }

:root {
  --radius: 9px;
  --font-heading: "Iowan Old Style", "Palatino Linotype", Palatino, Georgia, "Liberation Serif", serif;
  --paper: #f7f1e4;
  --star: #a87200;
  background: var(--paper);
}

@media (prefers-color-scheme: dark) {
  :root { --paper: #191715; --star: #fab82a; }
}

body { background: none; }

.stars { display: inline-flex; color: var(--muted-foreground); font-size: 1.15rem; }
.earned { color: var(--star); }
.earned svg { fill: #fab82a; }

/* A job's screen. Each of its parts has a sheet in src/page, and layout.css fits them to the window. */

.workshop { width: min(100% - 2rem, 76rem); margin: 0 auto; padding: 1rem 0 3rem; }
.workshop > header { display: flex; flex-wrap: wrap; align-items: center; gap: 0.5rem 1rem; margin-bottom: 1rem; }
.workshop hgroup { flex: 1 1 18rem; }
.workshop h1 { font-size: 1.7rem; line-height: 1.1; }
.workshop hgroup p { margin: 0; }

.panel {
  min-width: 0;
  overflow: hidden;
  border: 1px solid var(--border);
  border-radius: 14px;
  background: var(--card);
}

.panel > header { display: flex; align-items: baseline; justify-content: space-between; gap: 1rem; }
.panel h2 { font-family: var(--font-heading); font-size: 1.2rem; }

.bed { display: block; width: 100%; height: auto; }

/* --inset is the room at each side of the words and buttons on the bench. */
.toolbar { display: flex; flex-wrap: wrap; align-items: center; gap: 0.5rem; padding: 0.7rem var(--inset); }
.toolbar > p { flex: 1 1 9rem; margin: 0; }
