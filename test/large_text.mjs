#!/usr/bin/env node
// With the browser's text at any size from 16 to 24 pixels, all that the player needs is in view,
// from the first screen to the question about giving up.
import { checkInChromium } from "./support/chromium.mjs"
import { inEveryWindow, notInView } from "./support/in_view.mjs"
import { playUntil, pots, recordsOf, start } from "./support/playing.mjs"
import { firstScreen, gauges, paused, playing, question } from "./support/screens.mjs"

await checkInChromium(async (page, report) => {
  const expectInView = (screen, counts) =>
    inEveryWindow(page, report, screen, [17, 20, 24], () => notInView(page, counts))

  await page.open(recordsOf(188))
  await expectInView("first screen", firstScreen)
  for (const [firing, count] of Object.entries(pots)) {
    await page.open(recordsOf(188))
    await start(page, firing)
    await page.click("[aria-label=Pause]")
    await expectInView(`${firing}, paused`, { ...paused, ...gauges(count) })
  }

  await page.click("#press")
  await expectInView("great_fair, in play", { ...playing, ...gauges(7) })
  await expectInView("great_fair's notches", { ".notch": 7 })

  // "cracked" is the widest word on a gauge, and "×4" makes the clock its widest.
  await playUntil(page, ["Pull the brick", "Pull, and risk"], ".condition.cracked")
  await page.click("#hurry")
  await playUntil(page, [], ".speed")
  const bars = await page.run(() => document.querySelectorAll(".condition:not(.cracked)").length)
  await expectInView("great_fair, spoiled and hurried", { ...playing, ".clock > *": 4, ...gauges(7, bars) })

  await page.click("[aria-label=Pause]")
  await page.click("[aria-label='Start over']")
  await page.waitFor(".confirm[open]")
  await expectInView("the question", question)
})
