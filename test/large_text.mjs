#!/usr/bin/env node
// With the browser's text at any size from 16 to 24 pixels, all that the player needs is in view,
// from the first screen to the question about giving up.
import { checkInChromium } from "./support/chromium.mjs"
import { inEveryWindow, notInView } from "./support/in_view.mjs"
import { playUntil, pots, recordsOf, start } from "./support/playing.mjs"
import { firstScreen, gauges, paused, playing, question } from "./support/screens.mjs"

// How far text of 24 pixels grows: a window's width and height, and then the size of the big button's
// font and the panel's width, to a tenth of a pixel.
const growth = [
  [1280, 720, 26.4, 552],
  [768, 1024, 21.7, 768],
  [412, 915, 19.7, 412],
  [360, 640, 17.6, 360],
  [640, 360, 17.6, 368],
]

// Runs in the page.
function measureGrowth() {
  const font = parseFloat(getComputedStyle(document.querySelector("#press")).fontSize)
  const panel = document.querySelector(".panel").getBoundingClientRect().width
  return [font, panel].map(pixels => Math.round(pixels * 10) / 10)
}

await checkInChromium(async (page, report) => {
  const expectInView = (screen, counts) =>
    inEveryWindow(page, report, screen, [17, 20, 24], () => notInView(page, counts))

  await page.open(recordsOf(188))
  await page.setTextSize(24)
  for (const [width, height, ...due] of growth) {
    await page.resize(width, height)
    const sizes = await page.run(measureGrowth)
    report(`${width} by ${height}`, `${sizes}` === `${due}` ? [] : [`the sizes are ${sizes}, not ${due}`])
  }

  await expectInView("first screen", firstScreen)
  for (const [firing, count] of Object.entries(pots)) {
    await page.open(recordsOf(188))
    await start(page, firing)
    await page.click("[aria-label=Pause]")
    await expectInView(`${firing}, paused`, { ...paused, ...gauges(count) })
  }

  await page.click("#press")
  await expectInView("great_fair, in play", { ...playing, ...gauges(7) })
  await expectInView("great_fair's notches", { ".notch": 7 })

  // "cracked" is the widest word on a gauge, and "×4" makes the clock its widest.
  await playUntil(page, ["Pull the brick", "Pull, and risk"], ".condition.cracked")
  await page.click("#hurry")
  await playUntil(page, [], ".speed")
  const bars = await page.run(() => document.querySelectorAll(".condition:not(.cracked)").length)
  await expectInView("great_fair, spoiled and hurried", { ...playing, ".clock > *": 4, ...gauges(7, bars) })

  await page.click("[aria-label=Pause]")
  await page.click("[aria-label='Start over']")
  await page.waitFor(".confirm[open]")
  await expectInView("the question", question)
})
