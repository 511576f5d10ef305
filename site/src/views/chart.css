.chart > svg { display: block; width: min(100%, 32rem); margin-inline: auto }
text { font-size: 11.5px; dominant-baseline: central; fill: var(--muted-foreground) }
.side { text-anchor: end }
.below { text-anchor: middle }

.speed { --limit: #3f83c4 }
.feed { --limit: #c2921c }
.power { --limit: #9a62b8 }
.plot { fill: var(--drawing) }
.fence { fill: var(--limit); fill-opacity: 0.14; stroke: var(--limit); stroke-width: 1.8 }

.dot { fill: transparent; stroke: var(--muted-foreground); stroke-width: 0.8 }
.usable { fill: #4c8b77; stroke: #4c8b77 }
.chosen { fill: var(--shown); stroke: var(--card); stroke-width: 2; pointer-events: none }

.legend { display: grid; gap: 0.3rem; margin: 0.6rem 0 0; padding: 0; list-style: none; font-size: 0.86rem }
.legend li { margin: 0; padding-left: 0.6rem; border-left: 4px solid var(--limit) }

.trial { display: grid; grid-template-columns: 1fr 1fr; gap: 0.4rem 0.75rem; margin-top: 0.75rem; font-size: 0.86rem }
.trial label { min-width: 0; font-size: 0.82rem }
.trial output { grid-column: 1 / -1 }
