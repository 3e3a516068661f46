/* The fields are large, for a thumb on the factory floor. */
.count { display: flex; justify-content: space-between; align-items: center; gap: 1rem; font-size: 1rem; overflow-wrap: anywhere }
.count input { flex: none; width: 6.5rem; height: 2.75rem; font-size: 1.2rem; text-align: center }
.counts { --gap: 0.5rem }
