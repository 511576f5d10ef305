.form { padding: 0.5rem 1.1rem 1.1rem }
.form :global([role=tab]) { flex: 1; justify-content: center }
.flag { width: 0.5rem; height: 0.5rem; border-radius: 50%; background: var(--destructive) }

.entries { display: grid; margin-top: 1rem; grid-template-columns: 1fr 1fr; gap: 0.85rem 0.75rem; align-items: start }
.full { grid-column: 1 / -1 }
.entry, .choice { display: grid; gap: 0.3rem; min-width: 0 }
label, .choice > span { font-size: 0.82rem; font-weight: 600 }
input:not([type=checkbox]), textarea { min-width: 0; width: 100%; font-variant-numeric: tabular-nums }
textarea { flex: 1; min-height: 0; resize: none; word-spacing: 0.3em }
.input { flex-wrap: nowrap; min-width: 0 }
.input > span { font-size: 0.8rem; white-space: nowrap }

.steps { display: grid; gap: 0.75rem; padding-block: 0.75rem; border-block: 1px solid var(--border); outline: none }
.step { margin-top: 0; row-gap: 0.5rem }
.step header { display: flex; align-items: center; justify-content: space-between }

.hint { margin: 0; font-size: 0.78rem; line-height: 1.35; overflow-wrap: anywhere }
.hint:not(.danger) { color: var(--muted-foreground) }
.hint:empty { display: none }
.hint button { font-size: inherit }

.segmented { display: flex }
.segmented button { flex: 1 }
.marks { display: flex; gap: 0.4rem }
.marks button { flex: 1; flex-direction: column; gap: 0; height: auto; padding: 0.35rem 0 }
.marks button[aria-pressed=true] { border-color: var(--primary); box-shadow: inset 0 0 0 1px var(--primary) }
