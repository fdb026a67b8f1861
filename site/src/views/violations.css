/* A box that grew with its text would lay out thousands of lines at every key. */
textarea { field-sizing: fixed; height: 9rem; line-height: 1.6; word-break: break-all }
p { margin: 0 }
.total { font-weight: 600 }

.skipped h3 { margin: 0.75rem 0 0.25rem; font-size: 0.8125rem }
.skipped pre { max-height: 12rem; margin: 0; overflow: auto; white-space: pre }

.violations { max-height: 70dvh }
.resource { display: flex; align-items: start; gap: 0.6rem; font-weight: 400 }
.resource input { flex: none; margin-top: 0.15rem }
.resource span { min-width: 0 }
.resource strong { display: block; font-weight: 600 }
.outcome b { font-weight: 600 }
.why { color: var(--muted-foreground); font-size: 0.8125rem }
.link { font-size: 0.75rem }

@container (min-width: 36rem) {
  .violations :global(td) { padding-block: 0.6rem; vertical-align: top }
}
