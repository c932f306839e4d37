/* On a phone the headings wrap, with the arrow below them, so that every column fits. */
@media (max-width: 40rem) {
  .standings :global(table) { width: 100%; table-layout: fixed }
  .standings :global(:is(th, td)) { min-width: 0; padding-inline: .25rem; white-space: normal }
  .standings :global(th) { vertical-align: top; font-size: .75rem }
  .standings :global(th:first-child) { width: 38% }
  .standings :global(td:first-child) { overflow-wrap: anywhere }
  .standings :global(th button) { flex-direction: column; align-items: end; gap: 0; height: auto; margin: 0; padding: 0; font-size: inherit; text-align: inherit; white-space: normal }
  .standings :global(th:first-child button) { align-items: start }
}
