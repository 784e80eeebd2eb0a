.input.time { gap: 0.125rem; padding-inline: 0.375rem; font-size: inherit; font-weight: 400 }
.time input { width: 100%; min-width: 0; padding-inline: 0; font-size: 1rem } /* A phone zooms in on anything smaller. */
.time span { margin: 0; padding: 0 }
.time:has(:placeholder-shown) span { display: none }

@media (width < 56rem) { .time { width: 5rem; text-align: end } }
