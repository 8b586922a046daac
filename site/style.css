@import "stet/look";

@palette { color: #e9a23b; gray: warm }

:root {
  --font-heading: "Iowan Old Style", "Palatino Linotype", Palatino, Georgia, serif;
  --soot: #1a1316;
  --ash: #2b2125;
  --cream: #f6e7d0;
  --faint: #bba897;
  --ember: #f0ab45;
  --whole: #8ff0c0;
  --crazed: #ffd23f;
  --cracked: #ff7b86;
  --marked: #d78cff;

  /* Everything is sized in rems. Enlarged text makes them grow, but only until the window is as few
     of them across or down as its layout needs. */
  --rems-across: 40;
  --rems-down: 24;
  font-size: min(1rem, max(16px, min(100vw / var(--rems-across), 100dvh / var(--rems-down))));

  /* A panel that's short of room has smaller words, but none smaller than this. */
  --least-text: 0px;
}

body { background: var(--soot) }

.whole { color: var(--whole) }
.crazed { color: var(--crazed) }
.cracked { color: var(--cracked) }
.marked { color: var(--marked) }

/* The frame */

.game {
  display: grid;
  grid-template: minmax(0, 1fr) / minmax(0, 1fr) min(23rem, 58%);
  height: 100dvh;
  color: var(--cream);
}

.stage { position: relative }

.stage > canvas {
  position: absolute;
  width: 100%;
  height: 100%;
  cursor: pointer;
  touch-action: manipulation;
  user-select: none;
  -webkit-tap-highlight-color: transparent;
}

.curtain {
  position: absolute;
  inset: 0;
  display: grid;
  place-content: center;
  margin: 0;
  background: rgb(20 12 16 / 0.55);
  font: 2.5rem var(--font-heading);
  pointer-events: none;
}

.panel {
  display: flex;
  flex-direction: column;
  gap: 0.85rem;
  padding: 1.1rem 1.25rem;
  background: var(--soot);
}

.panel > header { display: flex; align-items: center; min-height: 2.25rem }
.panel > header > button { flex: none }

/* A pressed button is only shaded, as one beneath the pointer is, and Hurry's icon doesn't change. */
#hurry[aria-pressed="true"] svg { color: var(--ember); fill: var(--ember) }

/* The title can't grow taller, so nothing moves when Start over appears beside it. */
.panel h1 {
  flex: 1;
  margin: 0;
  overflow: hidden;
  font-size: 1.5rem;
  color: var(--ember);
  white-space: nowrap;
  text-overflow: ellipsis;
}

.panel p { margin: 0 }
.details { position: relative; flex: 1; min-height: 0; overflow-y: auto; container-type: size }

.keys { display: flex; flex-wrap: wrap; gap: 0.3rem 1.25rem; margin: 0.9rem 0 0.1rem; color: var(--faint) }
.keys > div { gap: 0.5rem; padding: 0; border: 0 }

#press {
  flex: none;
  height: 3.25rem;
  border: 0;
  background: var(--ember);
  color: #2a1505;
  font-size: 1.1rem;
  font-weight: 600;
  touch-action: manipulation;
  user-select: none;
}

dialog.results, dialog.confirm { background: var(--soot); color: var(--cream) }
dialog.results { width: min(46rem, 100vw - 1.5rem); max-width: none }
dialog.results[open] { display: flex; flex-direction: column }

/* The gauges */

.clock { display: grid; grid-template-columns: auto auto 1fr; align-items: baseline; row-gap: 0.35rem }
.clock strong { font: 2rem/1 var(--font-heading); font-variant-numeric: lining-nums tabular-nums }
.clock .speed { margin-left: 0.35rem; color: var(--ember); line-height: 1 }
.clock span { grid-column: 3; justify-self: end; color: var(--faint) }
.clock progress { grid-column: 1 / -1; width: 100% }
.clock.late :is(strong, span) { color: var(--cracked) }

/* A container query can't read a variable, but its ems are its container's. So an em here is the
   height of all the pots' gauges in full, which the queries below compare with the room there is. */
.gauges { font-size: calc(var(--pots) * (3.9rem + 0.35rem) - 0.35rem) }

.wares { display: grid; gap: 0.35rem; margin: 0; padding: 0; font-size: var(--font-size); list-style: none }

@media (pointer: coarse) {
  .wares { font-size: 1rem }
}

.wares li {
  isolation: isolate;
  display: grid;
  grid-template-columns: 2.6rem minmax(0, 1fr) auto;
  align-items: center;
  gap: 0.6rem;
  min-height: 3.9rem;
  margin: 0;
  padding: 0.35rem 0.6rem;
  border-radius: 0.5rem;
  background: var(--ash);
}

.wares li.out { background: none; box-shadow: inset 0 0 0 1px var(--ash) }
.wares li.strained { background: #4d1a22; box-shadow: inset 0 0 0 1px var(--cracked) }
.wares :is(.name, .state) { overflow: hidden; white-space: nowrap; text-overflow: ellipsis }
.wares .name { font-weight: 600; line-height: 1.3rem }
.wares .name small { font-weight: 400; color: var(--faint) }
.wares .state { font-size: 0.78rem; color: var(--faint) }
.wares .strained .state { color: #ffd0d4; font-weight: 600 }
.wares .figures { display: grid; justify-items: end; min-width: 3rem; font-variant-numeric: tabular-nums }
.portrait { width: 100% }

.pace {
  position: relative;
  height: 0.35rem;
  margin: 0.15rem 0;
  border-radius: 1rem;
  background: linear-gradient(to right, #120c0f 66.7%, #5a222a 0);
}

.pace > div { height: 100%; border-radius: inherit; background: #6fc8ff; transition: width 0.25s }
.strained .pace > div { background: var(--cracked) }

/* It lies over the bar and stands proud of it, with a dark edge that shows against any fill. */
.notch {
  position: absolute;
  inset: -2px auto -2px calc(66.7% - 1px);
  width: 2px;
  background: var(--cream);
  box-shadow: -1px 0 #120c0f;
}

/* The put-backs share the count's line wherever they fit, so as to take no room from the gauges. */
.counts { display: flex; flex-wrap: wrap; column-gap: 0.4rem; text-align: center; white-space: nowrap }
.counts dl { display: grid; grid-template-columns: none; grid-auto-flow: column; flex: auto; gap: 0.4rem; margin: 0 }
.counts .tally { flex-grow: 3 }
.counts dl > div { display: block }
.counts dt { font-size: 0.78rem; color: var(--faint) }
.counts dd { margin: 0; font-size: 1.3rem; font-variant-numeric: tabular-nums }
.counts small { font-size: 0.78rem; color: var(--faint) }
.put-backs dd { color: var(--marked) }

/* On a tall screen the panel goes under the picture, and on a small one it's packed tighter. */

@media (max-aspect-ratio: 1) and (height > 480px) {
  :root { --rems-across: 23; --rems-down: 52 }
  .game { grid-template: min(54dvh, 120vw) minmax(0, 1fr) / minmax(0, 1fr) }

  /* In the middle, Give up would come where Start over was, and take a stray second click. */
  dialog.confirm { margin-top: min(15dvh, 30vw) }
}

@media (max-width: 600px), (max-height: 520px), (max-aspect-ratio: 1) and (max-height: 900px) {
  :root { --rems-down: 40 }
  @media (aspect-ratio > 1) { :root { --rems-down: 22.5 } }
  .panel { gap: 0.45rem; padding: 0.4rem 0.85rem 0.7rem }
  .panel h1 { font-size: 1.2rem }
  .clock strong { font-size: 1.3rem }
  .counts dl > div { display: flex; justify-content: center; align-items: baseline; gap: 0.2rem }
  .counts :is(dt, dd) { line-height: 1.15 }
  .counts :is(dt, small) { font-size: 0.72rem }
  .counts dd { font-size: 1rem }
  #press { height: 2.9rem }
  dialog.results { padding-block: 0.75rem }
}

/* Half of a split screen, or a page that's zoomed right in, has a very narrow panel. */

@media (max-width: 480px) and (max-height: 480px) {
  .panel { padding-inline: 0.5rem }
  .panel > header > button { min-width: 0; max-width: 25% }
  .panel h1, #press { font-size: 0.95rem }
  .panel h1 { max-height: 2.2rem; line-height: 1.1rem; white-space: normal }
  .clock :is(.speed, span) { font-size: 0.78rem }
  .counts .tally > div { display: block }
}

/* Without room for the full gauges, the pots share what there is, and lose a line of words. */

@container (height < 1em) or (width < 20rem) {
  .wares { grid-auto-rows: minmax(0, 3.9rem); align-content: start; height: 100%; gap: 0.2rem }
  .wares li { grid-template-columns: 2rem minmax(0, 1fr) auto; min-height: 0; padding-block: 0 }
  .wares .state { position: absolute; width: 1px; height: 1px; clip-path: inset(50%) }
  .wares .figures, .wares .condition { line-height: 1.15 }
}

/* With less room still, they go side by side, without their names. */

@container (height < 0.6em) or (width < 20rem) {
  .wares { grid-template-columns: repeat(auto-fit, minmax(max(2.3rem, 3.6 * var(--least-text)), 1fr)); grid-auto-rows: auto }
  .wares li { grid-template: auto 0.7rem auto / minmax(0, 1fr); align-content: start; gap: 0.1rem; padding: 0.4rem 0.2rem }
  .wares .portrait { max-width: clamp(1.5rem, 100cqh - 3.8rem, 2.75rem); justify-self: center }
  .wares .name { position: absolute; width: 1px; height: 1px; clip-path: inset(50%) }
  .wares .figures { justify-items: center; justify-content: center; min-width: 0 }
  .wares .condition { font-size: max(0.7rem, var(--least-text)) }
}

/* If it's only enlarged text that has put them side by side, no word gets smaller than it was. The
   gauges and the rest of the panel take at most 36 pixels more for each that a rem has grown. */

@container (height >= calc(0.6em - 36 * (1rem - 16px))) and (width >= 20rem) {
  .wares { --least-text: 14px }
}

/* High contrast takes away backgrounds and shadows, so what those showed is drawn in its own colors. */

@media (forced-colors: active) {
  .pace, .clock progress { forced-color-adjust: none; background: Canvas; outline: 1px solid CanvasText }
  .wares .pace > div { background: Highlight }
  .clock progress::-webkit-progress-bar { background: none }
  .clock progress::-webkit-progress-value { background: Highlight }
  .clock progress::-moz-progress-bar { background: Highlight }
  .notch { inset-block: -3px; background: CanvasText; box-shadow: -2px 0 Canvas, 2px 0 Canvas }
  .wares li.strained { outline: 3px solid CanvasText; outline-offset: -2px }
  #hurry[aria-pressed="true"] svg { color: inherit; fill: currentColor }
  #press { border: 1px solid }
}
