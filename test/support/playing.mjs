// Plays games on the page, by what its big button says.

export const pots = { first_light: 3, kitchen_ware: 5, top_heavy: 6, overslept: 5, great_fair: 7 }

export function recordsOf(coins) {
  return Object.fromEntries(Object.keys(pots).map(firing => [firing, { coins, stars: 2 }]))
}

export async function start(page, firing) {
  await page.click(`#${firing}`)
  await page.click("#press")
  await page.waitFor(".wares")
}

export const carefully = ["Pull the brick", "Lift", "Put the brick back"]

// Presses whenever the button's label begins in one of these ways, until the selector has a match.
// Returns false if the game ended without one.
export function playUntil(page, labels, selector) {
  return page.run(async (labels, selector) => {
    const button = document.querySelector("#press")
    while (!document.querySelector(selector)) {
      if (button.ariaDisabled === "true") return false
      if (labels.some(start => button.textContent.startsWith(start))) button.click()
      await passFrames(1)
    }
    return true
  }, labels, selector)
}

// Plays on to the results, and gives their words.
export async function playOut(page, labels) {
  await playUntil(page, labels, "#press[aria-disabled=true]")
  await page.waitFor("dialog.results[open]")
  return page.run(() => document.querySelector("dialog.results").textContent)
}
