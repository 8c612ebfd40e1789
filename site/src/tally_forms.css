.counts { display: grid; gap: 0.75rem }
.counts input { min-width: 0; height: 3.5rem; font-size: 1.75rem; text-align: center }
