.request { display: grid; grid-template-columns: 11rem minmax(0, 1fr); gap: 0.75rem }
.circumstances { display: flex; flex-wrap: wrap; align-items: center; gap: 0.5rem 1.5rem }
.attribute { display: flex; align-items: center; gap: 0.5rem; font-weight: 400; white-space: nowrap }
.attribute input { width: 11rem }

@container (max-width: 34rem) {
  .request { grid-template-columns: minmax(0, 1fr) }
}
