.passes :global(tr):has([aria-current=true]) { --row-background: var(--brass-wash) }
.mark { font-size: 1.1em }
