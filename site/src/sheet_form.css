/* The fields are large, for a thumb on the factory floor. */
.count { display: grid; grid-template-columns: 1fr 6.5rem; align-items: center; gap: 1rem; font-size: 1rem; overflow-wrap: anywhere }
.count input { height: 2.75rem; font-size: 1.2rem; text-align: center }
.counts { --gap: 0.5rem }
textarea { min-height: 2.5rem }
.pay { align-self: start }
