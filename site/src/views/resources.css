.link { display: block; margin-top: 0.25rem; font-size: 0.75rem }
strong { font-weight: 600 }
.example { display: block; color: var(--muted-foreground); font-size: 0.75rem; font-weight: 400 }
.remark { margin: 0.1rem 0; color: var(--muted-foreground); font-size: 0.8125rem }
.remark.missing, .remark.caveat { margin-top: 0.5rem }

.treatment { display: grid; grid-template-columns: minmax(0, 1fr); gap: 0.35rem 0.75rem }
.treatment + .treatment { margin-top: 0.75rem }

.route,
.fallbacks {
  display: flex;
  flex-wrap: wrap;
  align-content: start;
  align-items: baseline;
  gap: 0 0.5rem;
}

.fallbacks { margin: 0; padding: 0; list-style: none; color: var(--muted-foreground) }
.fallbacks li { margin: 0; white-space: nowrap }
.fallbacks li + li::before { content: "→ " / "" }
.fallbacks small { font-size: 0.6875rem; font-style: italic }
.governor code { color: var(--primary-text); font-weight: 700 }

@container (min-width: 36rem) {
  .resources :global(td) { padding-block: 0.7rem; vertical-align: top }
}

/* Where there's room, one policy's fallbacks stand beside its entries. */
@container (min-width: 50rem) {
  .treatment.alone { grid-template-columns: 11rem minmax(0, 1fr) }
  .alone .fallbacks { display: block }
  .alone .fallbacks li + li::before { content: "↳ " / "" }
}
