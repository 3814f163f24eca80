.settings {
  display: grid;
  grid-template-columns: repeat(auto-fit, minmax(16rem, 1fr));
  gap: 0.75rem 1.25rem;
  align-items: end;
}

.settings label { margin: 0; }
.settings label:has([role="switch"]) { padding-bottom: 0.45rem; }

.designs {
  display: grid;
  grid-template-columns: repeat(auto-fit, minmax(min(37rem, 100%), 1fr));
  gap: 1.25rem;
  align-items: start;
  margin-top: 1.5rem;
}

.design { padding: 1rem; border: 1px solid var(--border); border-radius: 10px; }
.design header { display: flex; flex-wrap: wrap; gap: 0.4rem; align-items: center; margin-bottom: 0.5rem; }
h2 { flex: 1 0 15rem; font-size: 1.1rem; }

.fill { display: flex; flex-flow: row wrap; gap: 0.5rem; align-items: center; justify-content: end; margin-top: 0.9rem; }
.fill label { display: flex; gap: 0.5rem; align-items: center; }
.fill input { width: 5.5rem; }
