.lead { font-size: 1rem }
.lead strong { color: var(--ember) }

/* While the rules are out of sight, their heading waits at the bottom edge to say that they're there. */
h2 {
  position: sticky;
  bottom: 0;
  display: flex;
  align-items: center;
  gap: 0.3rem;
  margin: 0.6rem 0 0;
  background: var(--soot);
  box-shadow: 0 -0.25rem 0.25rem var(--soot);
  font: 600 1em/1.6rem var(--font-sans);
}

h2 :global(svg) { width: 1rem; height: 1rem; color: var(--ember) }

.rules { display: grid; gap: 0.4rem; margin: 0.2rem 0 0.8rem; padding: 0; list-style: none }
.rules li { display: grid; grid-template-columns: 1.2rem 1fr; gap: 0.65rem; margin: 0; color: var(--faint) }
.rules :global(svg) { width: 1.2rem; height: 1.2rem; margin-top: 0.1rem; color: var(--ember) }

fieldset { display: grid; gap: 0.25rem; margin: 0.8rem 0 0.6rem; padding: 0; border: 0 }
legend { margin-bottom: 0.4rem; padding: 0; font-weight: 600 }

label {
  display: flex;
  align-items: center;
  gap: 0.6rem;
  padding: 0.33rem 0.7rem;
  border-radius: 0.5rem;
  background: var(--ash);
  cursor: pointer;
}

label.chosen { box-shadow: inset 0 0 0 1px var(--ember) }
label > input { margin: 0 }
label > input + span { flex: 1 }
label > small { color: var(--faint) }

.stars { display: flex; gap: 0.1rem; color: #7d6d68 }
.stars .earned { color: var(--ember); fill: var(--ember) }

.advice { font: italic 1.05rem/1.3 var(--font-heading) }

@media (forced-colors: active) {
  label.chosen { outline: 3px solid Highlight; outline-offset: -3px }
  .stars .earned { color: inherit; fill: currentColor }
}

/* A short panel has the firings side by side, and each one's radio button fills its tile unseen.
   The --least variables are from larger_text.css. */
@container (height < 22rem) {
  .lead { font-size: max(0.875rem, var(--least-text)); line-height: 1.25 }
  h2, legend { font-size: max(0.8rem, var(--least-text)); line-height: 1.25rem }
  fieldset { grid-template-columns: repeat(auto-fit, minmax(max(3.7rem, var(--least-tile)), 1fr)); gap: 0.2rem; margin: 0.2rem 0 0.4rem }
  legend { margin: 0 }

  label {
    position: relative;
    flex-direction: column;
    gap: 0.1rem;
    padding: 0.25rem 0.1rem;
    font-size: max(0.75rem, var(--least-text));
    line-height: 1.1;
    text-align: center;
  }

  label > input, label > input:checked {
    position: absolute;
    inset: 0;
    width: 100%;
    height: 100%;
    appearance: none;
    border: 0;
    border-radius: inherit;
    outline-offset: -2px;
    background: none;
    box-shadow: none;
  }

  label > input::before, label > input::after { content: none }
  label > input + span { align-content: center }
  label > small { font-size: max(0.7rem, 0.875 * var(--least-text)); line-height: inherit }
  .stars :global(svg) { width: 0.85rem; height: 0.85rem }
}
