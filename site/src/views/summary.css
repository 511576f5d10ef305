.summary { display: grid; margin: 0; grid-template-columns: repeat(auto-fit, minmax(8.2rem, 1fr)); gap: 0.75rem 1rem; padding: 0.2rem 0.4rem }
.summary > div { gap: 0; padding: 0 0 0 0.8rem; border: 0; border-left: 2px solid var(--rule) }
dt + dd { font-size: 1.65rem; overflow-wrap: anywhere }
