.passes :global(tr):has([aria-current=true]) { --row-background: var(--brass-wash) }
.passes :global(:is(td, th)) { padding-inline: 0.4rem }
button { white-space: nowrap }
.mark { font-size: 1.1em }
