.field { display: grid; gap: 0.25rem }
.field small { color: var(--muted-foreground) }
.input input { min-width: 0 }

/* A money field insists on room for 99,999,999 and its currency, side by side. So among `.pairs`,
   it takes a whole line where half of one is too little. */
.field:has(.money) { min-width: min-content }
label:has(.money) { display: flex; flex-direction: column; align-items: stretch; min-width: auto }
.input:has(.money) { flex-wrap: nowrap }

/* An input asks for about 20 characters by default, which would count towards that room. With a
   width of 0 it asks only for its min-width, and then grows to fill the field. */
.input .money { box-sizing: content-box; width: 0; min-width: 10ch }

.unit { color: var(--muted-foreground); font-weight: 400; white-space: nowrap }

.slider > span { display: flex; justify-content: space-between; gap: 1rem }
.slider b { color: var(--primary-text) }
