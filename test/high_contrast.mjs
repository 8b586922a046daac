#!/usr/bin/env node
// With forced colors on, all that the page says by a shape or a color can still be seen. Each such
// sign is taken away in turn, and the screen has to change plainly where it was.
import { checkInChromium } from "./support/chromium.mjs"
import { inEveryWindow, notInView } from "./support/in_view.mjs"
import { carefully, playOut, playUntil, recordsOf, start } from "./support/playing.mjs"
import { firstScreen, gauges, playing } from "./support/screens.mjs"

// Runs in the page. It changes an attribute of each match, and gives their boxes from before that.
function takeAway(selector, attribute, pattern, replacement) {
  const elements = [...document.querySelectorAll(selector)]
  const boxes = elements.map(element => element.getBoundingClientRect().toJSON())
  const values = elements.map(element => element.getAttribute(attribute) ?? "")
  const set = change => {
    elements.forEach((element, i) => element.setAttribute(attribute, change(values[i])))
    document.getAnimations().forEach(animation => animation.finish())
  }
  set(value => value.replace(new RegExp(pattern), replacement))
  window.putBack = () => set(value => value)
  return boxes
}

// Runs in the page. In and just round each box, it counts the pixels at which two pictures differ by
// a contrast of at least 3 to 1, which is what WCAG asks of a graphic.
async function countPlainChanges(pictures, boxes) {
  const pens = await Promise.all(pictures.map(async picture => {
    const bitmap = await createImageBitmap(new Blob([Uint8Array.fromBase64(picture)]))
    const pen = new OffscreenCanvas(bitmap.width, bitmap.height).getContext("2d")
    pen.drawImage(bitmap, 0, 0)
    return pen
  }))
  const linear = byte => byte <= 10 ? byte / 3295 : ((byte / 255 + 0.055) / 1.055) ** 2.4
  const brightness = ([r, g, b]) => 0.2126 * linear(r) + 0.7152 * linear(g) + 0.0722 * linear(b) + 0.05
  return boxes.map(({ x, y, width, height }) => {
    const area = [x - 2, y - 2, width + 4, height + 4].map(Math.round)
    const [before, after] = pens.map(pen => pen.getImageData(...area).data)
    let count = 0
    for (let i = 0; i < before.length; i += 4) {
      const ratio = brightness(before.subarray(i, i + 3)) / brightness(after.subarray(i, i + 3))
      if (ratio >= 3 || ratio <= 1 / 3) count++
    }
    return count
  })
}

const hide = ["style", "$", "; opacity: 0"]
const perimeter = box => 2 * (box.width + box.height)
const area = box => box.width * box.height

// Each sign has its selector, the way to take it away, and how many pixels of its box have to change.
const signs = {
  chosen: ["label.chosen", ["class", "chosen", ""], perimeter],
  star: ["svg.earned, .earned > svg", hide, box => area(box) / 5],
  earned: [".stars .earned", ["class", "earned", ""], () => 20],
  track: [".pace", hide, box => box.width],
  bar: [".pace > div", hide, box => area(box) / 3],
  notch: [".notch", hide, box => area(box) / 2],
  passedNotch: [".strained .notch", hide, box => area(box) / 2],
  overLimit: [".strained", ["class", "strained", ""], perimeter],
  clock: ["progress", hide, box => box.width],
  timeUsed: ["progress", ["value", ".+", "0"], box => box.width / 20],
  hurrying: ["#hurry", ["aria-pressed", "true", "false"], () => 30],
}

async function notPlain(page, name) {
  const [selector, way, needed] = signs[name]
  await page.run(() => document.getAnimations().forEach(animation => animation.finish()))
  const before = await page.screenshot()
  const boxes = await page.run(takeAway, selector, ...way)
  const after = await page.screenshot()
  await page.run(() => putBack())
  const counts = await page.run(countPlainChanges, [before, after], boxes)
  if (boxes.length === 0) return [`there's no ${selector}`]
  return boxes.every((box, i) => counts[i] >= needed(box)) ? [] : [`${name} can't be seen`]
}

// The panel is roomy in the first, short in the second, and under the picture in the third.
const oneWindowOfEachLayout = [[1280, 720], [800, 450], [360, 640]]

await checkInChromium(async (page, report) => {
  async function expectPlain(screen, names) {
    for (const scheme of ["dark", "light"]) {
      await page.forceColors(scheme)
      for (const [width, height] of oneWindowOfEachLayout) {
        await page.resize(width, height)
        const place = `${screen}, ${width} by ${height}, ${scheme}`
        for (const name of names) report(place, await notPlain(page, name))
      }
    }
  }

  await page.open(recordsOf(188))
  await page.click("#kitchen_ware")

  // The ring that shows the focus mustn't be all that marks the choice.
  await page.run(() => document.activeElement.blur())
  await expectPlain("first screen", ["chosen", "star", "earned"])

  // Buttons gain borders, which mustn't push anything out of view.
  await inEveryWindow(page, report, "first screen", [24], () => notInView(page, firstScreen))

  await start(page, "great_fair")
  await page.click("#hurry")
  await page.passFrames(40)
  await page.click("#hurry")
  await expectPlain("in play", ["track", "bar", "notch", "clock", "timeUsed"])
  await inEveryWindow(page, report, "in play", [24], () => notInView(page, { ...playing, ...gauges(7) }))
  await playUntil(page, ["Pull the brick", "Pull, and risk"], ".strained .pace > [style*='100%']")
  await page.click("#hurry")
  await expectPlain("over the limit", ["overLimit", "passedNotch", "bar", "hurrying"])

  await page.open({})
  await start(page, "first_light")
  await playOut(page, carefully)
  await expectPlain("results", ["star", "earned"])
})
