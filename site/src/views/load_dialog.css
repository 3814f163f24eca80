.load { width: min(42rem, 100vw - 2rem); max-width: none; }

.drop {
  display: flex;
  flex-flow: row wrap;
  gap: 0.75rem;
  align-items: center;
  padding: 1.25rem;
  border: 1px dashed var(--input);
  border-radius: 8px;
}

textarea { max-height: 10rem; font-family: monospace; white-space: pre; }
.problems { display: block; }

.format { display: grid; grid-template-columns: auto 1fr; gap: 0.3rem 1rem; margin: 0; font-size: 0.8rem; }
dt { color: inherit; font-weight: 600; }
dt, dd { margin: 0; }
dd { color: var(--muted-foreground); }
footer .link { margin-inline-end: auto; }
