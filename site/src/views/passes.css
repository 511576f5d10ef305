.passes :global(tr):has([aria-current=true]) { --row-background: var(--brass-wash) }
.passes :global(:is(td, th)) { padding-inline: 0.4rem }
button { white-space: nowrap }
.mark { font-size: 1.1em }

.passes :global(:is(thead th, thead th *, [data-label=Wind])) { white-space: normal }
.passes :global([data-label=Wind]) { min-width: 8.2rem }

/* Where the columns won't fit side by side, a pass takes three lines, and each figure has its label. */
@media screen and (max-width: 52rem), screen and (min-width: 56rem) and (max-width: 75rem) {
  .passes :global(:is(table, tbody)) { display: block; min-width: 0 }
  .passes :global(thead) { display: none }
  .passes :global(tbody tr) {
    display: grid;
    grid-template-columns: 4fr 4fr 6fr 6fr 4fr 5fr;
    gap: 0.2rem 0.3rem;
    align-items: baseline;
    padding: 0.5rem 0.4rem;
    border-top: 1px solid var(--border);
    background: var(--row-background);
  }
  .passes :global(tbody tr > *) {
    position: static;
    height: auto;
    padding: 0;
    border: 0;
    background: none;
    box-shadow: none;
    text-align: start;
  }
  .passes :global(tbody tr > :first-child) { grid-column: span 2; order: -1; font-weight: 600 }
  .passes :global(tbody .numeric::before) {
    content: attr(data-label) " ";
    display: block;
    font-size: 0.7rem;
    color: var(--muted-foreground);
  }
  .passes :global(tbody :is([data-label=Step], [data-label^=Wind])) { order: -1 }
  .passes :global(tbody :is([data-label=Step], [data-label^=Wind])::before) { display: inline }
  .passes :global(tbody [data-label^=Wind]) { grid-column: span 3 }
  .passes :global(tbody :is([data-label^=Depth], [data-label^=To], [data-label="m/min"], [data-label=kW], [data-label=Cutting])) {
    order: 1;
    font-size: 0.78rem;
    color: var(--muted-foreground);
  }
  .passes :global(tbody [data-label^=Depth]) { grid-column: span 2 }
}
