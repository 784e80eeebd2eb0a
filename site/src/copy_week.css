.recipient { display: block; padding-block: 0.125rem 0.25rem; white-space: normal; overflow-wrap: anywhere }
