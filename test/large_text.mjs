#!/usr/bin/env node
// With the browser's text at any size from 16 to 24 pixels, all that the player needs is in view,
// from the first screen to the question about giving up.
import { checkInChromium } from "./support/chromium.mjs"
import { inEveryWindow, notInView } from "./support/in_view.mjs"
import { playUntil, pots, recordsOf, start } from "./support/playing.mjs"

const firstScreen = {
  ".panel h1": 1, "header button": 1, ".lead": 1, "legend": 1, "label": 5, "label > input + span": 5,
  "label small": 5, "label .stars": 5, ".details h2": 1, "#press": 1,
}

const controls = { ".panel h1": 1, ".clock > *": 3, ".counts dl > div": 4, "#press": 1 }
const playing = { ...controls, "header button": 3 }
const paused = { ...controls, "header button": 4, ".curtain": 1 }
const question = { ".confirm h2": 1, ".confirm button": 2 }

// A cracked pot has no bar.
function gauges(count, bars = count) {
  return { ".wares li": count, ".portrait": count, ".pace": bars, ".degrees": count, ".condition": count }
}

await checkInChromium(async (page, report) => {
  const expectInView = (screen, counts) =>
    inEveryWindow(page, report, screen, [17, 20, 24], () => notInView(page, counts))

  await page.open(recordsOf(188))
  await expectInView("first screen", firstScreen)
  for (const [firing, count] of Object.entries(pots)) {
    await page.open(recordsOf(188))
    await start(page, firing)
    await page.click("[aria-label=Pause]")
    await expectInView(`${firing}, paused`, { ...paused, ...gauges(count) })
  }

  await page.click("#press")
  await expectInView("great_fair, in play", { ...playing, ...gauges(7) })
  await expectInView("great_fair's notches", { ".notch": 7 })

  // "cracked" is the widest word on a gauge, and "×4" makes the clock its widest.
  await playUntil(page, ["Pull the brick", "Pull, and risk"], ".condition.cracked")
  await page.click("#hurry")
  await playUntil(page, [], ".speed")
  const bars = await page.run(() => document.querySelectorAll(".condition:not(.cracked)").length)
  await expectInView("great_fair, spoiled and hurried", { ...playing, ".clock > *": 4, ...gauges(7, bars) })

  await page.click("[aria-label=Pause]")
  await page.click("[aria-label='Start over']")
  await page.waitFor(".confirm[open]")
  await expectInView("the question", question)
})
