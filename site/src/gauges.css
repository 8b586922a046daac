.clock { display: grid; grid-template-columns: auto auto 1fr; align-items: baseline; row-gap: 0.35rem }
.clock strong { font: 2rem/1 var(--font-heading); font-variant-numeric: lining-nums tabular-nums }
.clock .speed { margin-left: 0.35rem; color: var(--ember); line-height: 1 }
.clock span { grid-column: 3; justify-self: end; color: var(--faint) }
.clock progress { grid-column: 1 / -1; width: 100% }
.clock.late :is(strong, span) { color: var(--cracked) }

/* A container query can't read a variable, but its ems are its container's. So an em here is the
   height of all the pots' gauges in full, which the queries below compare with the room there is. */
.gauges { font-size: calc(var(--pots) * (3.9rem + 0.35rem) - 0.35rem) }

.wares { display: grid; gap: 0.35rem; margin: 0; padding: 0; font-size: var(--font-size); list-style: none }

@media (pointer: coarse) {
  .wares { font-size: 1rem }
}

.wares li {
  isolation: isolate;
  display: grid;
  grid-template-columns: 2.6rem minmax(0, 1fr) auto;
  align-items: center;
  gap: 0.6rem;
  min-height: 3.9rem;
  margin: 0;
  padding: 0.35rem 0.6rem;
  border-radius: 0.5rem;
  background: var(--ash);
}

.wares li.out { background: none; box-shadow: inset 0 0 0 1px var(--ash) }
.wares li.strained { background: #4d1a22; box-shadow: inset 0 0 0 1px var(--cracked) }
.wares :is(.name, .state) { overflow: hidden; white-space: nowrap; text-overflow: ellipsis }
.wares .name { font-weight: 600; line-height: 1.3rem }
.wares .name small { font-weight: 400; color: var(--faint) }
.wares .state { font-size: 0.78rem; color: var(--faint) }
.wares .strained .state { color: #ffd0d4; font-weight: 600 }
.wares .figures { display: grid; justify-items: end; min-width: 3rem; font-variant-numeric: tabular-nums }

.pace {
  position: relative;
  height: 0.35rem;
  margin: 0.15rem 0;
  border-radius: 1rem;
  background: linear-gradient(to right, #120c0f 66.7%, #5a222a 0);
}

.pace > div { height: 100%; border-radius: inherit; background: #6fc8ff; transition: width 0.25s }
.strained .pace > div { background: var(--cracked) }

/* It lies over the bar and stands proud of it, with a dark edge that shows against any fill. */
.notch {
  position: absolute;
  inset: -2px auto -2px calc(66.7% - 1px);
  width: 2px;
  background: var(--cream);
  box-shadow: -1px 0 #120c0f;
}

/* The put-backs share the count's line wherever they fit, so as to take no room from the gauges. */
.counts { display: flex; flex-wrap: wrap; column-gap: 0.4rem; text-align: center; white-space: nowrap }
.counts dl { display: grid; grid-template-columns: none; grid-auto-flow: column; flex: auto; gap: 0.4rem; margin: 0 }
.counts .tally { flex-grow: 3 }
.counts dl > div { display: block }
.counts dt { font-size: 0.78rem; color: var(--faint) }
.counts dd { margin: 0; font-size: 1.3rem; font-variant-numeric: tabular-nums }
.counts small { font-size: 0.78rem; color: var(--faint) }
.put-backs dd { color: var(--marked) }

/* These are the small screen and the very narrow panel of style.css. */

@media (max-width: 600px), (max-height: 520px), (max-aspect-ratio: 1) and (max-height: 900px) {
  .clock strong { font-size: 1.3rem }
  .counts dl > div { display: flex; justify-content: center; align-items: baseline; gap: 0.2rem }
  .counts :is(dt, dd) { line-height: 1.15 }
  .counts :is(dt, small) { font-size: 0.72rem }
  .counts dd { font-size: 1rem }
}

@media (max-width: 480px) and (max-height: 480px) {
  .clock :is(.speed, span) { font-size: 0.78rem }
  .counts .tally > div { display: block }
}

/* Words that there's no room for are left to a screen reader. A container query can't add the class
   sr-only, so it sets --unseen to nothing. Until then that's undefined, and these have no effect. */

.wares :is(.name, .state) {
  position: var(--unseen) absolute;
  width: var(--unseen) 1px;
  height: var(--unseen) 1px;
  clip-path: var(--unseen) inset(50%);
}

/* Without room for the full gauges, the pots share what there is, and lose a line of words. */

@container (height < 1em) or (width < 20rem) {
  .wares { grid-auto-rows: minmax(0, 3.9rem); align-content: start; height: 100%; gap: 0.2rem }
  .wares li { grid-template-columns: 2rem minmax(0, 1fr) auto; min-height: 0; padding-block: 0 }
  .wares .state { --unseen: ; }
  .wares .figures, .wares .condition { line-height: 1.15 }
}

/* With less room still, they go side by side, without their names. The --least variables are from
   larger_text.css. */

@container (height < 0.6em) or (width < 20rem) {
  .wares { grid-template-columns: repeat(auto-fit, minmax(max(2.3rem, var(--least-tile)), 1fr)); grid-auto-rows: auto }
  .wares li { grid-template: auto 0.7rem auto / minmax(0, 1fr); align-content: start; gap: 0.1rem; padding: 0.4rem 0.2rem }
  .wares :global(.portrait) { max-width: clamp(1.5rem, 100cqh - 3.8rem, 2.75rem); justify-self: center }
  .wares .name { --unseen: ; }
  .wares .figures { justify-items: center; justify-content: center; min-width: 0 }
  .wares .condition { font-size: max(0.7rem, var(--least-text)) }
}

/* High contrast takes away backgrounds and shadows, so what those showed is drawn in its own colors. */

@media (forced-colors: active) {
  .pace, .clock progress { forced-color-adjust: none; background: Canvas; outline: 1px solid CanvasText }
  .wares .pace > div { background: Highlight }
  .clock progress::-webkit-progress-bar { background: none }
  .clock progress::-webkit-progress-value { background: Highlight }
  .clock progress::-moz-progress-bar { background: Highlight }
  .notch { inset-block: -3px; background: CanvasText; box-shadow: -2px 0 Canvas, 2px 0 Canvas }
  .wares li.strained { outline: 3px solid CanvasText; outline-offset: -2px }
}
