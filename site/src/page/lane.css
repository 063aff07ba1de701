/* The hero is a picture of daytime, so its colors stay the same in dark mode. */
.hero {
  display: grid;
  align-items: center;
  background: #c4e4f0;
  color: #22303c;
}

.hero > :global(*) { grid-area: 1 / 1; }

.hero :global(canvas) {
  width: 100%;
  height: max(27rem, 30.6vw);
  object-fit: cover;
  object-position: 60% 50%;
}

.pitch {
  display: grid;
  justify-items: start;
  gap: 1.1rem;
  width: min(100% - 2.5rem, 70rem);
  margin-inline: auto;
}

.pitch h1 {
  max-width: 8em;
  font-size: clamp(2.4rem, 4.6vw, 3.8rem);
  line-height: 1.02;
}

.pitch p { max-width: 25rem; font-size: 1.1rem; }
.pitch .button { padding: 0.75rem 1.3rem; font-size: 1.05rem; }
.crooked { display: inline-block; color: #b8431d; transform: rotate(-4deg) skewX(-9deg); }

.lane { width: min(100% - 2.5rem, 70rem); margin: 2rem auto 4rem; }
.lane section + section { margin-top: 3rem; }
.lane header { display: flex; flex-wrap: wrap; align-items: baseline; gap: 0 1rem; }
.lane h2, .lane h3 { font-family: var(--font-heading); }
.lane h2 { font-size: 1.6rem; }

.lane ol {
  display: grid;
  grid-template-columns: repeat(auto-fill, minmax(min(19rem, 100%), 1fr));
  gap: 1.25rem;
  margin: 1rem 0 0;
  padding: 0;
  list-style: none;
}

.lane li { display: grid; margin: 0; }

.job {
  overflow: hidden;
  border: 1px solid var(--border);
  border-radius: 14px;
  background: var(--card);
  color: inherit;
  text-decoration: none;
  transition: transform 150ms, box-shadow 150ms;
}

.job:hover { transform: translateY(-3px) rotate(-0.6deg); box-shadow: 0 10px 24px rgb(0 0 0 / 0.14); }
.job :global(canvas) { display: block; width: 100%; height: auto; }

.caption { display: grid; grid-template-columns: 1fr auto; gap: 0.35rem; padding: 0.9rem 1rem; }
.caption h3 { font-size: 1.25rem; }
.caption p, .caption small { grid-column: 1 / -1; }

@media (max-width: 62rem) {
  .hero > :global(*) { grid-area: auto; }
  .hero :global(canvas) { height: min(22rem, 72vw); object-position: 80% 50%; }
  .pitch { order: -1; padding-top: 2rem; }
}
