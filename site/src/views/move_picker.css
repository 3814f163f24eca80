.picker { display: grid; gap: 0.6rem; align-content: start; }
header { display: flex; flex-wrap: wrap; gap: 0.5rem 1rem; align-items: center; justify-content: space-between; }
h3 { font-size: 0.95rem; }
label { display: flex; gap: 0.5rem; align-items: center; }
input { width: 5.5rem; }

.choices { display: grid; grid-template-columns: repeat(auto-fill, minmax(min(19rem, 100%), 1fr)); gap: 0.4rem; }

.choice {
  display: flex;
  gap: 0.6rem;
  align-items: center;
  padding: 0.35rem;
  border: 1px solid var(--border);
  border-radius: 6px;
  text-align: start;
}

.choice:enabled:hover { border-color: var(--primary); background: var(--muted); }
.choice:disabled { opacity: 0.55; }
.about { display: grid; flex: 1; line-height: 1.25; overflow-wrap: anywhere; }
small { color: var(--muted-foreground); font-size: 0.75rem; }
.hint { grid-column: 1 / -1; }
.limit { color: var(--foreground); font-weight: 600; }
.bin { display: grid; flex: none; place-items: center; width: 5.6rem; height: 2.6rem; color: var(--destructive); }

/* The detail scrolls by itself here, and a long list of moves would take Scrap out of sight. */
@media screen and (width >= 60rem) {
  .scrap { position: sticky; top: 0; z-index: 1; background: var(--card); }
}
