.top-bar {
  display: flex;
  gap: 0.4rem;
  align-items: center;
  min-height: 3.25rem;
  padding: 0.4rem var(--gutter);
  background: #23302c;
  color: #f4efe6;
}

.product { display: flex; gap: 0.5rem; align-items: center; font-size: 1.05rem; white-space: nowrap; }
.product :global(svg) { color: var(--wood); }
.job-title { flex: 1; margin-inline-start: 0.6rem; overflow: hidden; opacity: 0.8; text-overflow: ellipsis; white-space: nowrap; }

nav {
  display: flex;
  flex-wrap: wrap-reverse;
  column-gap: 2rem;
  align-items: center;
  justify-content: space-between;
  padding: 0.25rem var(--gutter) 0;
  border-bottom: 1px solid var(--border);
  background: var(--card);
}

nav :global([role="tablist"]) { margin: 0; border: 0; box-shadow: none; }

main :global([role="tabpanel"]) { display: block; padding: 0; }
main { padding: 1.25rem var(--gutter) 3rem; }

@media print {
  .top-bar, nav { display: none; }
  main { padding: 0 12pt 0 0; }
}
