.lead { font-size: 1rem }
.lead strong { color: var(--ember) }

.rules { display: grid; gap: 0.4rem; margin: 0.8rem 0; padding: 0; list-style: none }
.rules li { display: grid; grid-template-columns: 1.2rem 1fr; gap: 0.65rem; margin: 0; color: var(--faint) }
.rules :global(svg) { width: 1.2rem; height: 1.2rem; margin-top: 0.1rem; color: var(--ember) }

fieldset { display: grid; gap: 0.25rem; margin: 0 0 0.6rem; padding: 0; border: 0 }
legend { margin-bottom: 0.4rem; padding: 0; font-weight: 600 }

label {
  display: flex;
  align-items: center;
  gap: 0.6rem;
  padding: 0.33rem 0.7rem;
  border-radius: 0.5rem;
  background: var(--ash);
  cursor: pointer;
}

label.chosen { box-shadow: inset 0 0 0 1px var(--ember) }
label > input { margin: 0 }
label > input + span { flex: 1 }
label > small { color: var(--faint) }

.stars { display: flex; gap: 0.1rem; color: #7d6d68 }
.stars .earned { color: var(--ember); fill: var(--ember) }

.advice { font: italic 1.05rem/1.3 var(--font-heading) }
