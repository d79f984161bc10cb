/* A name may have no spaces to break at. */
.paper :global(td), .row-link { white-space: normal; overflow-wrap: anywhere }
.row-link { font-weight: 700; text-align: start }
.progress { display: grid }
.progress small { color: var(--muted-foreground) }

/* The link covers its row, so the field has to lie over it. */
input { position: relative; z-index: 1; width: 4.2rem; text-align: end }
.printed { display: none }

@media print {
  input { display: none }
  .printed { display: inline }
}
