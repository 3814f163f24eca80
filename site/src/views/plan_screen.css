.plan { display: grid; grid-template-columns: minmax(0, 1fr); gap: 1.75rem; margin-top: 1.5rem; }
.stacks { display: grid; gap: 1rem; align-content: start; }
section { display: grid; gap: 0.3rem; }

h2 { display: flex; gap: 0.5rem; align-items: baseline; justify-content: space-between; font-size: 0.95rem; }
small { color: var(--muted-foreground); font-size: 0.8rem; font-weight: 400; }

.stack-row {
  display: flex;
  gap: 0.7rem;
  align-items: center;
  padding: 0.35rem 0.6rem 0.35rem 0.4rem;
  border: 1px solid var(--border);
  border-inline-start: 4px solid var(--fate);
  border-radius: 6px;
  background: var(--card);
  text-align: start;
}

.stack-row:hover { background: color-mix(in srgb, var(--fate) 6%, var(--card)); }
.stack-row[aria-pressed="true"] {
  border-color: var(--fate);
  background: color-mix(in srgb, var(--fate) 13%, var(--card));
}

.about { display: grid; flex: 1; overflow-wrap: anywhere; }
.about :global(svg) { display: inline; color: var(--muted-foreground); vertical-align: -0.15em; }

#detail { border: 1px solid var(--border); border-radius: 10px; background: var(--card); }

@media screen and (width >= 60rem) {
  .plan { grid-template-columns: 26.5rem minmax(0, 1fr); align-items: start; }
  #detail { position: sticky; top: 1rem; max-height: calc(100dvh - 2rem); overflow-y: auto; }
}
