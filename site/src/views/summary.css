.summary {
  display: grid;
  grid-template-columns: repeat(var(--across, 6), minmax(0, 1fr));
  gap: 0.75rem 1rem;
  margin: 0;
  padding: 0.2rem 0.4rem;
}
.summary > div { gap: 0; padding: 0 0 0 0.8rem; border: 0; border-left: 2px solid var(--rule) }
dt + dd { font-size: 1.65rem; overflow-wrap: anywhere }

@media screen and (max-width: 78rem) { .summary { --across: 3 } }
@media screen and (max-width: 30rem) { .summary { --across: 2 } }
