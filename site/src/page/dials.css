.dials { display: grid; padding: 0.8rem 1rem 1rem; }
.dials header { padding-bottom: 0.5rem; }

.dial {
  display: grid;
  grid-template-columns: 1fr 6.6rem 2.2rem;
  align-items: center;
  gap: 0 0.5rem;
  padding: 0.45rem 0;
  border-top: 1px solid var(--border);
}

.name { display: flex; flex-wrap: wrap; align-items: center; gap: 0 0.35rem; }
.dial :global(input) { width: 100%; min-width: 0; margin: 0; }
.dial small { grid-column: 1 / -1; }

.size {
  border-radius: 6px;
  background: var(--muted);
  font-size: 1.05rem;
  font-weight: 700;
  line-height: 1.8rem;
  text-align: center;
}

.named .size { background: var(--primary); color: var(--primary-foreground); }

/* It has room for its longest text, so that the button below stays put while a dial turns. */
.advice {
  min-height: 5.3rem;
  margin: 0.3rem 0 0.7rem;
  padding: 0.55rem 0.8rem;
  border-left: 4px solid #fab82a;
  border-radius: 6px;
  background: rgb(250 184 42 / 0.14);
}

.advice.ready { border-color: #3f9d5f; background: rgb(63 157 95 / 0.14); }
