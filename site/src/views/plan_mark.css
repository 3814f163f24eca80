.plan-mark { white-space: nowrap; }
b { font-variant-numeric: tabular-nums; }

/* What's fixed is printed on every page. app.css leaves this strip free. */
.margin-mark { position: fixed; right: 0; bottom: 0; font-size: 8pt; line-height: 1; writing-mode: vertical-rl; }
