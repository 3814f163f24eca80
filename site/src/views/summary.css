.summary {
  display: flex;
  flex-wrap: wrap;
  gap: 1rem 3rem;
  align-items: center;
}

.verdict { flex: 1 1 20rem; display: grid; gap: 0.5rem; }
.headline { display: flex; flex-wrap: wrap; gap: 0 1.25rem; align-items: baseline; }
.headline p { font-size: 1.2rem; font-weight: 600; }
.bar { display: flex; gap: 3px; height: 0.65rem; }
.bar span { min-width: 4px; border-radius: 3px; background: var(--fate); }

dl { display: flex; gap: 0.5rem 2rem; justify-content: space-between; margin: 0; }
dl div { padding-inline-start: 0.7rem; border-inline-start: 3px solid var(--fate, var(--new-work)); }
dt { color: var(--muted-foreground); font-size: 0.85rem; white-space: nowrap; }
dd { margin: 0; font-size: 1.8rem; font-weight: 650; line-height: 1.15; }

@media (width < 40rem) {
  dl { flex: 1; gap: 0.5rem; }
  dd { font-size: 1.4rem; }
}
