.scene { display: block; width: 100%; height: 100%; overflow: hidden; border-radius: var(--radius); background: var(--drawing) }
text { font-size: 14px; text-anchor: middle; fill: var(--foreground) }
.on-metal { font-weight: 700; fill: #1d2326; stroke: #eef1f2; stroke-width: 3px; stroke-linejoin: round; paint-order: stroke }
.stacked { text-anchor: end; stroke: var(--drawing); stroke-width: 6px; stroke-linejoin: round; paint-order: stroke }

@media (max-width: 36rem) { text { font-size: 21px } }

.metal, .iron, .insert { stroke: #3d454a; stroke-width: 0.8; stroke-linejoin: round }
.iron { fill: #59636a }
.chuck { filter: brightness(0.68) }
.enamel { fill: #3c6b5c }
.insert { fill: var(--brass) }
.chip { fill: none; stroke: var(--shown); stroke-width: 2.2; stroke-linecap: round }
.gone { opacity: 0.16 }

.axis { stroke: #59636a; stroke-width: 0.7; stroke-dasharray: 18 4 3 4 }
.dimension { fill: none; stroke: var(--muted-foreground); stroke-width: 0.8 }

@media (prefers-reduced-motion: no-preference) {
  .curling { stroke-dasharray: 26 6; animation: curl 0.3s linear infinite }
}
@keyframes curl { to { stroke-dashoffset: -32 } }
