/* With seven days in it, this is wider than a phone. */
.usual { max-width: 100%; height: auto; padding-block: 0.25rem; white-space: normal; text-align: start }
