.stage { display: grid; grid-template-columns: minmax(0, 1fr) 17rem; gap: 0.75rem 1.25rem; align-items: center }
header { display: flex; grid-column: 1 / -1; gap: 0.4rem; align-items: center }
h2 { flex: 1 }

@media screen and (max-width: 44rem), screen and (min-width: 56rem) and (max-width: 68rem) {
  .stage { grid-template-columns: minmax(0, 1fr) }
}

@media print {
  button { display: none }
  .stage { grid-template-columns: minmax(0, 1fr) 12rem }
}
