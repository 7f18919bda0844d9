.remove { color: var(--bad) }
