.cautions { display: grid; gap: 0.5rem }
.cautions:not(:has(.caution)) { display: none }
.caution {
  display: flex;
  gap: 0.6rem;
  margin: 0;
  padding: 0.6rem 0.9rem;
  border: 1px solid var(--brass);
  border-radius: var(--radius);
  background: var(--brass-wash);
  font-size: 0.9rem;
}
.caution :global(svg) { flex: none; margin-top: 0.15rem }

.no-plan { display: grid; gap: 0.75rem; place-content: center; justify-items: start; min-height: 22rem; padding: 2rem }
.no-plan p, .no-plan ul { max-width: 34rem; margin: 0 }
.no-plan ul { padding-left: 1.1rem; overflow-wrap: anywhere }
