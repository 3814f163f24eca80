.part { display: flex; gap: 0.7rem; align-items: center; }
.part div { display: grid; line-height: 1.3; }
small, .changes { color: var(--muted-foreground); font-size: 0.75rem; font-weight: 400; }
input { width: 5.5rem; }
