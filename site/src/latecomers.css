.latecomers :global(.list > li) { gap: .5rem .75rem }
.latecomers :global(.list > li > div) { flex: 1 1 5rem; min-width: 0 }
form { flex: 1 1 100%; min-width: 0 }
select { flex: 1 1 100%; min-width: 0 }
.input { flex: 1 1 9rem; min-width: 0 }
