.counts { display: grid; grid-template-columns: 1fr 1fr; gap: 0.75rem; align-items: start }
.counts input { min-width: 0; height: 3.75rem; font-size: 1.75rem; text-align: center }
