.welcome { display: grid; align-items: center; gap: 1.5rem; padding: 1rem }

.welcome .banner { align-self: stretch; align-content: center; gap: 1rem; padding: clamp(1.5rem, 6vw, 5rem) }
.mark { width: 2.5rem; height: 2.5rem }
.welcome h1 { font-size: clamp(1.875rem, 4.5vw, 3.5rem) }
.lead { max-width: 30rem; font-size: clamp(1rem, 2vw, 1.375rem) }
ol { display: none; gap: 0.5rem; padding: 1rem 0; color: #dbe6fd; list-style: none }
li { display: flex; align-items: center; gap: 0.75rem }

@media (width >= 56rem) {
  .welcome { grid-template-columns: 3fr 2fr; min-height: 100dvh }
  ol { display: grid }
}
