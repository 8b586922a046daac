#!/usr/bin/env node
// With forced colors on, a gauge still has its bar.
import { checkInChromium } from "./support/chromium.mjs"
import { start } from "./support/playing.mjs"

await checkInChromium(async (page, report) => {
  await page.forceColors("dark")
  await page.resize(360, 640)
  await page.open({})
  await start(page, "great_fair")
  const withBars = await page.screenshot()
  await page.run(() => document.querySelectorAll(".pace").forEach(bar => bar.style.opacity = 0))
  if (await page.screenshot() === withBars) report("in play", ["the gauges are blank"])
})
