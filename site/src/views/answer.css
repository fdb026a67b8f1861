.verdict {
  --tone: var(--success);
  display: grid;
  gap: 0.75rem;
  padding: 1rem 1.25rem;
  border-radius: 0.6rem;
  background: var(--success-soft);
}

.verdict.doubtful { --tone: var(--warning); background: var(--warning-soft) }
.verdict.blocked { --tone: var(--destructive); background: var(--destructive-soft) }
.verdict h2 { display: flex; align-items: center; gap: 0.5rem; color: var(--tone); font-size: 1.25rem }
.verdict dl { display: flex; flex-wrap: wrap; gap: 0.4rem; margin: 0 }
.verdict dl div { display: block; padding: 0.35rem 0.7rem; border-radius: 0.4rem; background: var(--card) }
.verdict dt { color: var(--muted-foreground); font-size: 0.75rem }
.verdict dd { margin: 0 }

.working { display: grid; grid-template-columns: minmax(0, 1fr); gap: 0.6rem; margin-top: 0.75rem }
.working header { display: flex; flex-wrap: wrap; align-items: baseline; gap: 0.25rem 1.5rem }
.working header:not(:first-child) { margin-top: 0.75rem }
h2, h3, p { margin: 0 }
.chain { color: var(--muted-foreground) }
.governor { color: var(--primary-text); font-weight: 700 }

.clue {
  display: flex;
  gap: 0.5rem;
  padding: 0.5rem 0.75rem;
  border-radius: 0.4rem;
  background: var(--selected);
}

.clue :global(svg) { flex: none; margin-top: 0.15rem; color: var(--primary-text) }

.comparisons { max-height: 80dvh }
.comparisons :global(tr:has(.matching)) { --row-background: var(--success-soft) }
.matching { font-weight: 700 }
.check { color: var(--muted-foreground); font-size: 0.8125rem; overflow-wrap: anywhere }
.check b { color: var(--success) }
.check.failed, .check.failed b { color: var(--destructive); font-weight: 600 }
