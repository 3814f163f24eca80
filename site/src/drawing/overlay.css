.overlay { display: block; width: 100%; height: auto; background: var(--paper); }

text { font-size: 14px; font-weight: 600; text-anchor: middle; }
.size { fill: #2a251c; }
.edge-name { fill: #736c5f; font-size: 11px; font-weight: 500; }
.trim { fill: #b63726; font-size: 13px; }
.part-number { fill: #2a251c; stroke: var(--paper); stroke-width: 0.22em; paint-order: stroke; }

.thumbnail {
  --edge-width: 2;
  --hole-width: 0.6;
  flex: none;
  width: 5.6rem;
  height: auto;
  border-radius: 4px;
  background: var(--paper);
}
