.field { display: grid; gap: 0.25rem }
.field small { color: var(--muted-foreground) }
.input input { min-width: 0 }
.unit { color: var(--muted-foreground); font-weight: 400; white-space: nowrap }

.slider > span { display: flex; justify-content: space-between; gap: 1rem }
.slider b { color: var(--primary-text) }
