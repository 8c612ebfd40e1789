.round {
  display: grid;
  grid-template-columns: repeat(auto-fill, minmax(min(19rem, 100%), 1fr));
  gap: 0.75rem;
  padding: 0;
  list-style: none;
}
.round li { margin: 0 }

.stop {
  display: grid;
  grid-template-columns: auto 1fr;
  gap: 0.15rem 0.9rem;
  align-items: center;
  width: 100%;
  height: 100%;
  padding: 0.9rem 1rem;
  border: 1px solid var(--input);
  border-radius: var(--radius);
  text-align: start;
}
.stop:hover { border-color: var(--ring) }
.stop.done { border-color: transparent; background: var(--success-soft) }

.mark {
  display: grid;
  grid-row: span 2;
  place-items: center;
  width: 2.75rem;
  height: 2.75rem;
  border-radius: 50%;
  background: var(--secondary);
  font-size: 1.25rem;
}
.done .mark { background: var(--primary); color: var(--primary-foreground) }

.lane { display: flex; flex-wrap: wrap; gap: 0 0.5rem; align-items: baseline; overflow-wrap: anywhere }
.lane small, .result { color: var(--muted-foreground) }
.done .result { color: var(--success); font-weight: 600 }
.stop .badge { grid-column: 2; justify-self: start; font-size: 0.9rem; white-space: normal }
