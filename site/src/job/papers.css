/* A name may have no spaces to break at. */
.paper :global(td:not(.numeric)), .row-link, li { white-space: normal; overflow-wrap: anywhere }

#register .row-link { min-width: 3.5rem; font-weight: 700; color: var(--primary-text); text-align: start }
.progress { display: grid; min-width: min(100%, 9rem) }
.progress small { color: var(--muted-foreground) }

/* The link covers its row, so the field has to lie over it. */
#register :global(input) { position: relative; z-index: 1; width: 4.2rem; text-align: end }
.printed { display: none }

#order :global(h2) { font-size: 1.1rem; color: var(--success) }
#order.part-order :global(h2) { color: var(--warning) }
ul { display: grid; grid-template-columns: repeat(auto-fill, minmax(min(100%, 9.5rem), 1fr)); gap: 0.1rem 1rem; margin: 0; padding: 0; font-size: 0.85rem; list-style: none }
li { margin: 0 }
.left-out { padding: 0.6rem 0.9rem; border: 1px solid var(--warning); background: var(--warning-soft) }
.left-out ul { grid-template-columns: repeat(auto-fill, minmax(min(100%, 14rem), 1fr)) }
#order :global(:is(th, td)) { height: auto; padding: 0.35rem 0.5rem; vertical-align: baseline }
#order :global(:is(th, td):first-child) { width: 5.5rem; font-weight: 700 }

@media print, (min-width: 600px) {
  #order :global(td:nth-child(2):not(:last-child)) { width: 13rem; white-space: nowrap }
}

/* On a phone a line's joints go under its item. */
@media screen and (max-width: 599px) {
  #order :global(tr) { display: grid; grid-template-columns: 5.5rem minmax(0, 1fr); border-bottom: 1px solid var(--border) }
  #order :global(:is(th, td)) { border: 0; box-shadow: none }
  #order :global(th:nth-child(3)) { display: none }
  #order :global(td:nth-child(3)) { grid-column: 2; padding-top: 0; color: var(--muted-foreground) }
}

@media print {
  #register :global(input) { display: none }
  .printed { display: inline }
  #order { break-before: page }
  .paper :global(h3) { break-after: avoid }
  li, footer, .paper :global(:is(tr, [aria-label="Spares"])) { break-inside: avoid }

  /* A long first row would otherwise go to the next page, and leave its heading behind. */
  #order :global(tbody tr:first-child) { break-inside: auto }
}
