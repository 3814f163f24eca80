@import "stet/look";

@palette { color: #2c6b57; gray: warm }

:root {
  --gutter: max(1rem, 2vw, calc((100vw - 84rem) / 2));
  --wood: #e9c996;
  --paper: #faf7f1;
  --new-work: light-dark(#1763c6, #6fb0ff);
}

h1, h2, h3, p { margin: 0; }

[data-fate="reuse"] { --fate: light-dark(#27804f, #5fc48b); }
[data-fate="rework"] { --fate: light-dark(#c9820f, #e9b04e); }
[data-fate="scrap"] { --fate: light-dark(#bb4231, #ef8675); }

.screen-header { display: flex; flex-wrap: wrap; gap: 0.5rem; align-items: center; margin-bottom: 1rem; }
.screen-header hgroup { flex: 1 1 18rem; }

.stats { margin-bottom: 1rem; }

/* Columns of equal width would cut sizes short, above all on paper. */
.app table { table-layout: auto; }
td.main-figure { font-size: 1.1rem; font-weight: 700; }

@media screen {
  .print-only { display: none; }
}

@media print {
  .screen-header button { display: none; }
  .app table { font-size: 9pt; }
}
