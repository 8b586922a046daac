.results { width: min(46rem, 100vw - 1.5rem); max-width: none }
.results[open] { display: flex; flex-direction: column }

h2 { margin: 0; font: 600 2rem var(--font-heading); text-align: center; color: var(--ember); outline: none }
ul { display: flex; justify-content: center; margin: 1.1rem 0; padding: 0; list-style: none }
li { display: grid; justify-items: center; align-content: start; margin: 0; text-align: center }

.stars li { flex: 0 1 7.5rem; gap: 0.25rem; color: #94837a; font-size: 0.85rem }
.stars :global(svg) { width: 2.1rem; height: 2.1rem }
.stars .earned { color: var(--cream) }
.stars .earned :global(svg) { color: var(--ember); fill: var(--ember) }

@media (forced-colors: active) {
  .stars .earned :global(svg) { color: inherit; fill: currentColor }
}

/* This alone gives way when the results are too tall, so the score and the buttons stay in view. */
.breakdown { min-height: 0; margin: 0; padding-bottom: 0.3rem; overflow-y: auto }

/* The stall has a striped awning along its top. */
.stall {
  flex-wrap: wrap;
  gap: 0.6rem 0.25rem;
  margin-top: 0;
  padding: 1.9rem 0.5rem 0.8rem;
  border-radius: 0.5rem;
  background:
    repeating-linear-gradient(to right, #b5482f 0 2rem, #eadfc8 0 4rem) top / 100% 1.1rem no-repeat,
    radial-gradient(ellipse at 50% 20%, #4a3630, var(--ash) 75%);
}

.stall li { width: 5.6rem; font-size: 0.8rem }
.left-behind { color: var(--faint) }
.left-behind :global(canvas) { opacity: 0.25 }

.takings { display: grid; grid-template-columns: 1fr; gap: 0.3rem; margin: 0 }
.takings > div { display: flex; justify-content: space-between; align-items: baseline; gap: 1rem }
.takings dt { color: var(--faint) }
.takings dd { margin: 0; white-space: nowrap; font-variant-numeric: tabular-nums }
.total { padding-top: 0.5rem; border-top: 1px solid var(--ash); font-size: 1.3rem }
.total :is(dt, dd) { color: var(--cream); font-size: inherit }

footer { display: flex; justify-content: flex-end; gap: 0.5rem; margin-top: 1.1rem }

/* This is the small screen of style.css. */
@media (max-width: 600px), (max-height: 520px), (max-aspect-ratio: 1) and (max-height: 900px) {
  .results { padding-block: 0.75rem }
}

/* In a small window they're packed tighter, so that there's little or nothing to scroll. */
@media (max-height: 35em), (max-width: 37.5em) and (max-height: 50em) {
  ul { margin: 0.4rem 0 }
  .stars :global(svg) { width: 1.3rem; height: 1.3rem }
  .stall { row-gap: 0.3rem; padding: 1.2rem 0.25rem 0.2rem }
  .stall :global(canvas) { width: 2.4rem }
  .takings { gap: 0 }
  footer { margin-top: 0.3rem }
}

/* Smaller words go by the window's pixels, so that enlarging the text never brings them on. */
@media (max-height: 560px) {
  h2 { font-size: 1.4rem }
  .stall li { width: 4.6rem; font-size: 0.72rem }
  .total { padding: 0; font-size: 1rem }
}

@media (max-width: 600px) {
  h2 { font-size: 1.5rem }
  .stall li { width: 4.3rem; font-size: 0.72rem }
}
