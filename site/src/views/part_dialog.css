.part-form { width: min(46rem, 100vw - 2rem); max-width: none; padding-bottom: 0; scroll-padding-bottom: 8rem; }

.sizes { display: grid; grid-template-columns: repeat(4, 1fr); gap: 0.6rem; }
.sizes label, .edges label { margin: 0; }
.edges { display: flex; flex-flow: row wrap; gap: 0.4rem 1.25rem; }
form :global(.overlay) { max-height: 15rem; border-radius: 6px; }

.holes { display: grid; gap: 0.3rem; }
.holes > button { justify-self: start; }
.hole-row { display: grid; grid-template-columns: 1fr 1fr 1fr 1.6fr 1fr 2.25rem; gap: 0.3rem; }
input:not([type="checkbox"]), select { width: 100%; min-width: 0; }

footer { position: sticky; bottom: 0; flex-wrap: wrap; padding-block: 0.75rem; border-top: 1px solid var(--border); background: var(--card); }
footer p { flex: 1 0 100%; }
.remove { margin-inline-end: auto; }

@media (width < 40rem) {
  .sizes { grid-template-columns: 1fr 1fr; }
  .hole-row { grid-template-columns: 1fr 1fr 1fr 1.7fr 0.8fr 1.75rem; font-size: 0.8rem; }
  .hole-row :is(input, select) { padding-inline: 0.2rem; background-image: none; }
}
