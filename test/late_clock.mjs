#!/usr/bin/env node
// The clock turns red for the last quarter of an hour. A page test can't read the color of words.
import { checkInChromium } from "./support/chromium.mjs"
import { start } from "./support/playing.mjs"

const [cream, faint, red] = ["rgb(246, 231, 208)", "rgb(187, 168, 151)", "rgb(255, 123, 134)"]

// Runs in the page. It waits for this time, and gives the clock's words, each with its color.
async function clockAt(time) {
  while (document.querySelector(".clock strong").textContent !== time) await passFrames(1)
  return [...document.querySelectorAll(".clock strong, .clock span")]
    .map(words => `${words.textContent} in ${getComputedStyle(words).color}`)
    .join(", ")
}

await checkInChromium(async (page, report) => {
  await page.open({})
  await start(page, "overslept")
  for (const [time, due] of [
    ["7:44", `7:44 in ${cream}, 16 min to market in ${faint}`],
    ["7:45", `7:45 in ${red}, 15 min to market in ${red}`],
  ]) {
    const shown = await page.run(clockAt, time)
    report("the clock", shown === due ? [] : [`it shows ${shown}, and not ${due}`])
  }
})
