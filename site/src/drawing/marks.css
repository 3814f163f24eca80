/* A drawing is on light paper in dark mode too, so these colors don't change. */
[data-mark="kept"] { --mark: #4a3418; }
[data-mark="added"] { --mark: #1763c6; }
[data-mark="enlarged"] { --mark: #0b6b45; }
[data-mark="removed"] { --mark: #c8402e; }

.board { fill: var(--wood); stroke: #a37c45; }
.grain { fill: none; stroke: #b98c4c; stroke-opacity: 0.55; }
.old-piece { fill: #e4e0d8; stroke: #a8a296; }
.saw { stroke: #c8402e; stroke-width: 1.5; stroke-dasharray: 6 4; }

/* The dashes tell the edges apart on a printer that has no color. */
.edge { stroke: var(--mark); stroke-width: var(--edge-width, 4.5); }
.edge[data-mark="added"] { stroke-dasharray: 9 3; }
.edge[data-mark="removed"] { stroke: #a8a296; }

.hole { fill: var(--mark); stroke: var(--mark); stroke-width: var(--hole-width, 1.6); }
.hole.underneath { fill: #fff; }

/* The ring tells a hole that's drilled out from the others without color. */
.ring { fill: none; stroke: var(--mark); stroke-width: var(--hole-width, 1.6); }

/* Bare board sets a hole's mark off from the one that it lies on. */
.clearing { fill: var(--wood); }

.legend {
  display: flex;
  flex-wrap: wrap;
  gap: 0.2rem 0.8rem;
  justify-content: center;
  margin: 0;
  padding: 0.5rem;
  color: #5d574c;
  font-size: 0.72rem;
  list-style: none;
}

.legend li { display: flex; gap: 0.3rem; align-items: center; margin: 0; }
