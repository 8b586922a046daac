/* The frame and the panel. The briefing, the gauges and the results each have a sheet in src/. */
@import "stet/look";
@import "./larger_text.css";

@palette { color: #e9a23b; gray: warm }

:root {
  --font-heading: "Iowan Old Style", "Palatino Linotype", Palatino, Georgia, serif;
  --soot: #1a1316;
  --ash: #2b2125;
  --cream: #f6e7d0;
  --faint: #bba897;
  --ember: #f0ab45;
  --whole: #8ff0c0;
  --crazed: #ffd23f;
  --cracked: #ff7b86;
  --marked: #d78cff;
}

body { background: var(--soot) }

.whole { color: var(--whole) }
.crazed { color: var(--crazed) }
.cracked { color: var(--cracked) }
.marked { color: var(--marked) }

/* The frame */

.game {
  display: grid;
  grid-template: minmax(0, 1fr) / minmax(0, 1fr) min(23rem, 58%);
  height: 100dvh;
  color: var(--cream);
}

.stage { position: relative }

.stage > canvas {
  position: absolute;
  width: 100%;
  height: 100%;
  cursor: pointer;
  touch-action: manipulation;
  user-select: none;
  -webkit-tap-highlight-color: transparent;
}

.curtain {
  position: absolute;
  inset: 0;
  display: grid;
  place-content: center;
  margin: 0;
  background: rgb(20 12 16 / 0.55);
  font: 2.5rem var(--font-heading);
  pointer-events: none;
}

.panel {
  display: flex;
  flex-direction: column;
  gap: 0.85rem;
  padding: 1.1rem 1.25rem;
  background: var(--soot);
}

.panel > header { display: flex; align-items: center; min-height: 2.25rem }
.panel > header > button { flex: none }

/* A pressed button is only shaded, as one beneath the pointer is, and Hurry's icon doesn't change. */
#hurry[aria-pressed="true"] svg { color: var(--ember); fill: var(--ember) }

/* The title can't grow taller, so nothing moves when Start over appears beside it. */
.panel h1 {
  flex: 1;
  margin: 0;
  overflow: hidden;
  font-size: 1.5rem;
  color: var(--ember);
  white-space: nowrap;
  text-overflow: ellipsis;
}

.panel p { margin: 0 }
.details { position: relative; flex: 1; min-height: 0; overflow-y: auto; container-type: size }

.keys { display: flex; flex-wrap: wrap; gap: 0.3rem 1.25rem; margin: 0.9rem 0 0.1rem; color: var(--faint) }
.keys > div { gap: 0.5rem; padding: 0; border: 0 }

#press {
  flex: none;
  height: 3.25rem;
  border: 0;
  background: var(--ember);
  color: #2a1505;
  font-size: 1.1rem;
  font-weight: 600;
  touch-action: manipulation;
  user-select: none;
}

.game dialog { background: var(--soot); color: var(--cream) }

/* On a tall screen the panel goes under the picture, and on a small one it's packed tighter.
   gauges.css, results.css and larger_text.css have the same queries, so change them together. */

@media (max-aspect-ratio: 1) and (height > 480px) {
  .game { grid-template: min(54dvh, 120vw) minmax(0, 1fr) / minmax(0, 1fr) }

  /* In the middle, Give up would come where Start over was, and take a stray second click. */
  dialog.confirm { margin-top: min(15dvh, 30vw) }
}

@media (max-width: 600px), (max-height: 520px), (max-aspect-ratio: 1) and (max-height: 900px) {
  .panel { gap: 0.45rem; padding: 0.4rem 0.85rem 0.7rem }
  .panel h1 { font-size: 1.2rem }
  #press { height: 2.9rem }
}

/* Half of a split screen, or a page that's zoomed right in, has a very narrow panel. */

@media (max-width: 480px) and (max-height: 480px) {
  .panel { padding-inline: 0.5rem }
  .panel > header > button { min-width: 0; max-width: 25% }
  .panel h1, #press { font-size: 0.95rem }
  .panel h1 { max-height: 2.2rem; line-height: 1.1rem; white-space: normal }
}

/* High contrast takes away backgrounds and colors, so a border and a solid icon stand in for them. */

@media (forced-colors: active) {
  #hurry[aria-pressed="true"] svg { color: inherit; fill: currentColor }
  #press { border: 1px solid }
}
