dl { display: block; margin: 0 }
dl > div {
  display: grid;
  grid-template-columns: 6.5rem 1fr auto;
  gap: 0.75rem;
  align-items: baseline;
  padding: 0.55rem 0;
  border-top: 1px solid var(--border);
}
dt { color: inherit; font-size: inherit }
dd { margin: 0; font-variant-numeric: tabular-nums }
.working { font-size: 0.88rem; color: var(--muted-foreground) }

dl > .total { border-top: 3px double var(--foreground) }
.total dt { font-weight: 700 }
.total .amount { font: 700 1.65rem var(--font-heading) }
