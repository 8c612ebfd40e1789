.plan {
  display: flex;
  flex-wrap: wrap;
  gap: 0.5rem;
  align-items: center;
  justify-content: end;
  padding: 0.6rem 0.75rem;
  border: 1px solid var(--border);
  border-radius: var(--radius);
}
.plan > p, .badges { display: inline-flex; flex-wrap: wrap; gap: 0.35rem 0.5rem; align-items: center; margin: 0 }
.plan > p { flex: 1 1 13rem; overflow-wrap: anywhere }
.offer button { width: var(--offer-width, auto) }
.plan-actions { display: inline-flex; gap: 0.25rem; align-items: center }
@media (pointer: coarse), (width < 48rem) { .plan-actions > button { min-height: 2.75rem } }
