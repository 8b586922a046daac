#!/usr/bin/env node
// With the browser's text enlarged, the panel still shows all that the player needs.
import { checkInChromium } from "./support/chromium.mjs"
import { notInView } from "./support/in_view.mjs"
import { pots, recordsOf, start } from "./support/playing.mjs"

const firstScreen = {
  ".panel h1": 1, "header button": 1, ".lead": 1, "legend": 1, "label": 5, "label > input + span": 5,
  "label small": 5, "label .stars": 5, ".details h2": 1, "#press": 1,
}

function game(count, buttons) {
  return {
    ".panel h1": 1, "header button": buttons, ".clock > *": 3, ".counts dl > div": 4, "#press": 1,
    ".wares li": count, ".portrait": count, ".pace": count, ".degrees": count, ".condition": count,
  }
}

await checkInChromium(async (page, report) => {
  await page.setTouchScreen(true)
  for (const pixels of [20, 24]) {
    await page.setTextSize(pixels)
    for (const [width, height] of [[360, 640], [640, 360], [412, 915], [768, 1024]]) {
      const place = `${width} by ${height}, text of ${pixels}`
      await page.resize(width, height)
      await page.open(recordsOf(188))
      report(`first screen, ${place}`, await notInView(page, firstScreen))
      await start(page, "great_fair")
      report(`in play, ${place}`, await notInView(page, game(pots.great_fair, 3)))
      await page.click("[aria-label=Pause]")
      report(`paused, ${place}`, await notInView(page, game(pots.great_fair, 4)))
    }
  }
})
