svg { display: block; width: min(100%, 28rem); margin-inline: auto }
text { font-size: 12px; dominant-baseline: central; fill: var(--foreground) }
.edge, .left-on { fill: var(--muted-foreground) }
.on-piece { font-weight: 600; fill: #1d2326 }
.piece { fill: #c3c9cd }
.remainder { fill: #59636a }
.band { cursor: pointer }
.band:hover rect { filter: brightness(1.1) }
.is-shown text { font-weight: 700 }
