.method {
  display: grid;
  grid-template-columns: repeat(auto-fit, minmax(min(13rem, 100%), 1fr));
  gap: 1rem 2rem;
  margin-top: 2rem;
  padding-inline: 0.25rem;
}

h2 { margin: 0 0 0.3rem; font-size: 1rem }
p { margin: 0; color: var(--muted-foreground) }
