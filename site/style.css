@import "stet/look";

@palette { color: #3f4fb8; gray: cool }

:root {
  --font-code: ui-monospace, "SF Mono", Menlo, Consolas, "Liberation Mono", monospace;
}

code,
.code {
  font-family: var(--font-code);
  font-size: 0.8125rem;
  font-variant-ligatures: none;
}

code {
  padding: 0;
  background: none;
  overflow-wrap: anywhere;
}

.page {
  display: grid;
  grid-template-columns: clamp(21rem, 30vw, 32rem) minmax(0, 1fr);
  min-height: 100dvh;
}

.page > aside {
  position: sticky;
  top: 0;
  height: 100dvh;
  overflow-y: auto;
  padding: 1.5rem;
  border-inline-end: 1px solid var(--border);
  background: var(--sidebar);
}

.page > main {
  max-width: 78rem;
  padding: 1.25rem 2rem 4rem;
  container-type: inline-size;
}

@media (max-width: 60rem), print {
  .page { display: block }
  .page > aside { position: static; height: auto; padding: 1rem; border: 0 }
  .page > main { padding: 1rem 1rem 3rem }
}

/* All four tabs have to show on a phone. */
@media (max-width: 26rem) {
  [role=tablist] { flex-wrap: wrap; justify-content: space-between; gap: 0 0.25rem }
  [role=tab] { padding-inline: 0; font-size: 0.8125rem }
}

.panel { padding-top: 1.25rem }
.lead { color: var(--muted-foreground) }
.empty code { display: inline-block }

/* The question before a link is copied shows all the text that the link would hold. */
dialog.confirm { width: min(44rem, 100vw - 2rem) }

dialog.confirm p {
  max-height: 50dvh;
  overflow-y: auto;
  padding: 0.75rem;
  border: 1px solid var(--border);
  border-radius: var(--radius);
  color: var(--foreground);
  font-family: var(--font-code);
  font-size: 0.8125rem;
  white-space: pre-wrap;
  overflow-wrap: anywhere;
}
