.tickets {
  display: grid;
  grid-template-columns: repeat(auto-fill, minmax(min(34rem, 100%), 1fr));
  gap: 1.25rem;
  margin-top: 1.5rem;
}

.ticket {
  display: flex;
  flex-direction: column;
  border: 1px solid #8f897d;
  border-radius: 4px;
  background: #fff;
  color: #1d1a15;
  break-inside: avoid;
}

.ticket header {
  display: flex;
  flex-wrap: wrap;
  gap: 0 1rem;
  justify-content: space-between;
  padding: 0.4rem 1rem;
  border-bottom: 1px dashed #8f897d;
}

.route { display: flex; flex-wrap: wrap; gap: 0.4rem 1.25rem; align-items: center; padding: 0.6rem 1rem; }
.route div { flex: 1 1 12rem; }
.count { font-size: 2rem; font-weight: 700; }
h2 { font-size: 1.1rem; }
small, footer { color: #5d574c; font-size: 0.75rem; }

ol { flex: 1; margin: 0; padding: 0.25rem 1rem; list-style: none; }
li { display: flex; gap: 0.6rem; margin: 0 0 0.2rem; }
li::before { content: ""; flex: none; width: 0.9em; height: 0.9em; margin-top: 0.3em; border: 1.5px solid; }

footer { display: grid; grid-template-columns: 1fr 1fr; gap: 0.6rem 1.5rem; padding: 0.25rem 1rem 0.9rem; }
footer p { grid-column: 1 / -1; }
footer span { border-bottom: 1px solid; }

.reuse-note { display: flex; gap: 1rem; align-items: center; margin-block: 1rem; break-inside: avoid; }
.reuse-note h2 { font-size: 1rem; }
.reuse-note ol { padding-inline: 0; }

@media print {
  .tickets { display: block; margin: 0; }
  .ticket { --paper: #fff; margin-bottom: 1rem; }
  .ticket:first-child { break-before: page; }
  .ticket :global(.overlay) { max-height: 62mm; }
}
