.name { display: flex; flex-wrap: wrap; align-items: center; gap: 0.25rem 0.5rem }
.name button { max-width: 100%; font-weight: 700; overflow-wrap: anywhere; text-align: start; white-space: normal }
.name small { flex-basis: 100%; font-weight: 400 }

.quotes :global(tr:not(:hover, :has([aria-current=true]))) { --row-background: var(--sheet) }
.quotes :global(th) { background: var(--sheet) }
.quotes :global(:is(th, td)) { white-space: normal }

/* On a phone each row is a card, which has room for only one figure on a line. */
.quotes :global(td + td) { flex-basis: 100% }

.amount { display: inline-block }

/* Here the rows aren't cards, and a column would shrink to its longest word. So an amount asks for
   its whole width, up to an equal share of what the names, systems and gaps can spare. */
@media (width > 48rem) {
  .quotes {
    --name-width: 3.5rem; /* The "Winner" badge, which can't wrap. */
    --system-width: 3.75rem; /* The word "batteries", with a little to spare. */
    --gaps: 4rem; /* Up to four, each of data_table's 0.75rem and the 0.25rem below. */
    --kept-width: calc(var(--name-width) + var(--system-width) + var(--gaps));
    --amount-columns: 2;
    container-type: inline-size;
  }

  .quotes:has(:global(th:nth-child(5))) { --amount-columns: 3 }
  .quotes :global(:is(th, td):not(:first-child)) { padding-inline-start: 0.25rem }
  .amount { width: max-content; min-width: min-content; max-width: calc((100cqi - var(--kept-width)) / var(--amount-columns)) }
}

.price { font-variant-numeric: tabular-nums }

@media print {
  .hint { display: none }
}

@media (forced-colors: active) {
  .name button { padding-inline: 0.25rem }
  .name [aria-current=true] { background: Highlight; color: HighlightText }
}
