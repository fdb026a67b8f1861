.entries { display: flex; flex-wrap: wrap; gap: 0.3rem }

.entry {
  padding: 0.05rem 0.4rem;
  border: 1px solid var(--border);
  border-radius: 0.3rem;
  background: var(--secondary);
}

.entry[data-mark=redundant] {
  border: 1px dashed var(--warning-mark);
  background: var(--warning-soft);
  color: var(--warning);
}

.entry[data-mark=ignored] {
  border-color: transparent;
  background: var(--destructive-soft);
  color: var(--destructive);
  text-decoration: line-through;
}

.entry[data-mark=slip] {
  background: var(--selected);
  color: var(--primary-text);
  text-decoration: underline wavy;
}

.note {
  display: grid;
  grid-template-columns: 5rem minmax(0, 1fr);
  align-items: baseline;
  margin: 0.4rem 0 0;
  color: var(--muted-foreground);
  font-size: 0.8125rem;
}

.note del { text-decoration-color: color-mix(in srgb, var(--destructive) 60%, transparent) }
.note b { font-size: 0.75rem; font-weight: 600 }
.note code { color: var(--foreground); font-size: 0.75rem }
