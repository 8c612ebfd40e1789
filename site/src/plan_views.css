.plan {
  display: flex;
  gap: 0.5rem;
  align-items: center;
  justify-content: space-between;
  padding: 0.6rem 0.75rem;
  border: 1px solid var(--border);
  border-radius: var(--radius);
}
.plan > p, .badges { display: inline-flex; flex-wrap: wrap; gap: 0.35rem 0.5rem; align-items: center; margin: 0 }
.plan > p { overflow-wrap: anywhere }
.offer button { width: var(--offer-width, auto) }
