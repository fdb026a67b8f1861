h1 {
  display: flex;
  align-items: center;
  gap: 0.6rem;
  margin-bottom: 0.6rem;
  font-size: 1.25rem;
}

h1 :global(svg) {
  box-sizing: content-box;
  padding: 0.4rem;
  border-radius: 0.5rem;
  background: var(--primary);
  color: var(--primary-foreground);
}

textarea { min-height: 13rem; max-height: 45dvh; line-height: 1.6 }
small :global(code) { font-size: 0.95em }
pre { white-space: pre-wrap; overflow-wrap: anywhere }

.found {
  display: grid;
  gap: 0.4rem;
  padding: 0;
  list-style: none;
  color: var(--muted-foreground);
}

.found li { display: flex; flex-wrap: wrap; align-items: baseline; gap: 0.25rem 0.6rem }
