.stamp { display: grid; max-width: 19rem; padding: 0.35rem 0.9rem; border: 4px double; border-radius: 6px; font-family: var(--figures); font-size: 0.8rem; color: var(--warning); text-align: center; overflow-wrap: anywhere; rotate: -3deg }
.stamp strong { font-size: 1.6rem; line-height: 1.2; letter-spacing: 0.14em; text-transform: uppercase }
.stamp[data-status="held"] { color: var(--destructive) }
.stamp[data-status="released"] { color: var(--success) }

.holds { margin: 0; padding: 0.6rem 0.9rem 0.6rem 1.8rem; border: 1px solid var(--destructive); background: var(--destructive-soft); font-size: 0.85rem }
figure { margin: 0; pointer-events: none; break-inside: avoid }
figcaption { font-size: 0.78rem; color: var(--muted-foreground); text-align: center }
.legend { display: flex; flex-wrap: wrap; justify-content: center; gap: 0.1rem 0.9rem; margin: 0 0 0.2rem; padding: 0; list-style: none; color: var(--foreground); --tint: var(--obstruction) }
.legend .swatch { margin-inline-end: 0.3rem; print-color-adjust: exact }

.no-room, .places p { font-size: 0.85rem }
.places :global(table) { max-width: 24rem }

/* A name may have no spaces to break at. */
.holds, .legend, #release-sheet :global(td:nth-child(4)) { overflow-wrap: anywhere }

.tally { margin-top: -0.5rem; font-weight: 700 }
#bag-list :global(:is(th, td):first-child) { width: 3.5rem; padding-inline-end: 1.25rem; font-weight: 700 }

@media print, (min-width: 900px) {
  #release-sheet :global(td:is(:nth-child(3), :last-child)) { white-space: nowrap }
}

@media print {
  .paper > .tally { margin-top: 0.4rem }
  #bag-list { break-before: page }
  .places :global(h3), .places p { break-after: avoid }
}
