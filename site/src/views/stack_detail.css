header { display: flex; flex-wrap: wrap; gap: 0.5rem; align-items: start; padding: 1rem 1.25rem; }
header div { flex: 1 1 16rem; }
h2 { font-size: 1.2rem; }
h3 { margin-bottom: 0.4rem; font-size: 0.95rem; }

.fate {
  padding: 0.15rem 0.7rem;
  border: 1px solid var(--fate);
  border-radius: 1rem;
  background: color-mix(in srgb, var(--fate) 16%, transparent);
  font-weight: 600;
  white-space: nowrap;
}

figure { margin: 0; border-block: 1px solid var(--border); background: var(--paper); }

.notes {
  display: grid;
  grid-template-columns: repeat(auto-fit, minmax(min(18rem, 100%), 1fr));
  gap: 1.25rem 2rem;
  padding: 1rem 1.25rem;
}

.reading { display: grid; gap: 1rem; align-content: start; padding-top: 0.45rem; }
ol { margin: 0; padding-inline-start: 1.3rem; }
ul { margin: 0; padding: 0; font-size: 0.85rem; list-style: none; }
li { margin: 0 0 0.25rem; }
.parts li { display: flex; gap: 0.5rem; align-items: center; justify-content: space-between; margin: 0; }
.parts button { flex: none; }

/* This leaves room for the zoom buttons, which would cover a corner of so small a drawing. */
@media (width < 40rem) {
  figure :global(.overlay) { padding-bottom: 2rem; }
}
