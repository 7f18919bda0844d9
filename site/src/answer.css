.answer {
  display: grid;
  align-content: center;
  gap: 0.4rem;
  padding: 1.25rem clamp(1.1rem, 2vw, 1.75rem);
}

.answer > * { margin: 0 }

.eyebrow {
  color: #c3c9ee;
  font-size: 0.8rem;
  font-weight: 600;
  letter-spacing: 0.06em;
  text-transform: uppercase;
}

h2 {
  font-size: clamp(1.55rem, 2.2vw, 2rem);
  line-height: 1.12;
}

.figure {
  color: var(--lamp);
  font-size: 1.5rem;
  font-weight: 700;
}

.detail { color: #dde0f5 }

.running-answer {
  position: sticky;
  bottom: 0.5rem;
  display: flex;
  flex-wrap: wrap;
  justify-content: space-between;
  gap: 0 0.75rem;
  padding: 0.6rem 0.9rem;
  border-radius: var(--radius);
  background: var(--night);
  color: white;
}

.running-answer span { color: var(--lamp); font-weight: 700 }
