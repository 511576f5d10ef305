.way {
  display: grid;
  grid-template-columns: 6.4rem 1fr 3.8rem 3.3rem;
  gap: 0.5rem;
  align-items: center;
  width: 100%;
  padding: 0.45rem 0.5rem;
  border-radius: 6px;
  font-size: 0.9rem;
  text-align: left;
}
.way:hover { background: var(--drawing) }
.way[aria-pressed=true] { background: var(--brass-wash); font-weight: 600 }
.way small { color: var(--primary-text); font-weight: 600 }
.time { font-variant-numeric: tabular-nums; text-align: right }

.bar { display: flex; height: 0.85rem }
.cutting { background: #4c8b77 }
.handling { background: #b4bbbf }

.key { display: flex; gap: 0.4rem; align-items: center; margin: 0.6rem 0 0; font-size: 0.8rem; color: var(--muted-foreground) }
.key span { width: 0.7rem; height: 0.7rem; margin-left: 0.5rem }

.choice { margin: 0 0.4rem; font-size: 0.9rem }
