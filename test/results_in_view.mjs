#!/usr/bin/env node
// Whatever the firing and its ending, the results show the score and the way on without scrolling,
// and the rest can be scrolled to.
import { checkInChromium } from "./support/chromium.mjs"
import { inEveryWindow, notInReach, notInView } from "./support/in_view.mjs"
import { carefully, playOut, playUntil, pots, recordsOf, start } from "./support/playing.mjs"

// Each way to play, with words that its results should have. The last has the longest results.
const endings = {
  bell: { words: ["The market bell has rung"], play: page => playOut(page, []) },
  collapse: { words: ["The wall collapsed"], play: page => playOut(page, ["Pull"]) },
  perfect: {
    words: ["A perfect unloading", "minutes early", "put back", "Takings: your best yet!"],
    async play(page) {
      await playUntil(page, ["Pull the brick", "Pull, and risk"], ".strained")
      return playOut(page, carefully)
    },
  },
}

// The hand's path is a matter of luck, so this may take a few games, each joined a little later.
async function reach(page, firing, { words, play }) {
  for (let tries = 0; tries < 20; tries++) {
    await page.open(recordsOf(1))
    await start(page, firing)
    await page.passFrames(10 * tries)
    const results = await play(page)
    if (words.every(phrase => results.includes(phrase))) return
  }
  throw new Error(`${firing} never came to "${words[0]}"`)
}

await checkInChromium(async (page, report) => {
  for (const [firing, count] of Object.entries(pots)) {
    for (const [name, ending] of Object.entries(endings)) {
      await reach(page, firing, ending)
      const needed = {
        "#headline": 1, ".results .stars li": 3, ".total dt": 1, ".total dd": 1,
        "footer button": firing === "great_fair" ? 1 : 2,
      }
      const rest = { ".stall li": count, ".takings > :not(.total)": name === "perfect" ? 3 : 2 }
      await inEveryWindow(page, report, `${firing}, ${name}`, [24], async () =>
        [...await notInView(page, needed), ...await notInReach(page, rest)])
    }
  }
})
