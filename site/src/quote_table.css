.name { display: flex; flex-wrap: wrap; align-items: center; gap: 0.25rem 0.5rem }
.name button { max-width: 100%; font-weight: 700; overflow-wrap: anywhere; text-align: start; white-space: normal }
.name small { flex-basis: 100%; font-weight: 400 }

.quotes :global(tr:not(:hover, :has([aria-current=true]))) { --row-background: var(--sheet) }
.quotes :global(th) { background: var(--sheet) }
.quotes :global(:is(th, td)) { white-space: normal }

/* On a phone each row is a card, which has room for only one figure on a line. */
.quotes :global(td + td) { flex-basis: 100% }

.price { font-variant-numeric: tabular-nums }

@media print {
  .hint { display: none }
}
