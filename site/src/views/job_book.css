.book { width: 46rem; max-width: calc(100vw - 1.5rem) }
header { display: flex; flex-direction: row; align-items: center; justify-content: space-between }
form { display: flex; flex-flow: row wrap; gap: 0.6rem; align-items: end; max-width: none }
form button { align-self: end }
form label { flex: 1 1 14rem }
.link { font-weight: 600; text-align: left; white-space: normal; overflow-wrap: anywhere }
.work { display: block; color: var(--muted-foreground) }
