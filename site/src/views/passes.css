.passes :global(tr):has([aria-current=true]) { --row-background: var(--brass-wash) }
button { white-space: nowrap }
.mark { font-size: 1.1em }
