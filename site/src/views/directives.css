section + section { margin-top: 1.5rem }
h2 { margin: 0; font-size: 1rem }
dl { display: block; margin: 0.25rem 0 1rem }
dt code { color: var(--primary-text); font-weight: 700 }
dd { margin: 0 }

.directive {
  display: grid;
  grid-template-columns: 13rem minmax(0, 1fr);
  align-items: baseline;
  gap: 0.25rem 1rem;
  padding-block: 0.75rem;
  border-bottom: 1px solid var(--border);
}

.ignored dt code { color: var(--destructive); text-decoration: line-through }
.purpose { margin: 0 0 0.4rem }

@container (max-width: 40rem) {
  .directive { grid-template-columns: minmax(0, 1fr) }
}
