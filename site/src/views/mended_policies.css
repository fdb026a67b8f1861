.mends, .mend { display: grid; grid-template-columns: minmax(0, 1fr); gap: 0.5rem }
.mends { gap: 1rem; margin-top: 0.75rem }
h2 { margin: 0; font-size: 1.125rem }
h3 { flex: 1; margin: 0; font-size: 0.8125rem; font-weight: 400 }
p, .caution { margin: 0 }
.copied { color: var(--muted-foreground); font-size: 0.8125rem }

pre {
  max-height: 20rem;
  margin: 0;
  padding: 0.75rem;
  overflow-y: auto;
  border: 0;
  background: none;
  line-height: 1.7;
  white-space: pre-wrap;
  overflow-wrap: anywhere;
}

b { color: var(--primary-text) }
ins { background: var(--success-soft); color: var(--success) }
