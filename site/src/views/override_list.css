.overrides { display: flex; flex-wrap: wrap; gap: 0.5rem; align-items: center; margin-top: 1rem; }
h2 { display: flex; gap: 0.35rem; align-items: center; font-size: 0.9rem; }

p {
  display: flex;
  gap: 0.25rem;
  align-items: center;
  padding-inline-start: 0.7rem;
  border: 1px solid var(--border);
  border-radius: 6px;
  background: var(--card);
}

.unmet { border-color: var(--destructive); }
