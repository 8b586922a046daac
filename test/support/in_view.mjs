// What it means for the things that a player needs to be in view, in every window that's promised.
// The page tests in site/src/in_view measure the usual size of text, and these scripts the larger.

// Where larger text is likeliest to break the promise. Each has the least room of its kind, or lies
// on one side of a limit in the styles.
const largeTextWindows = [
  [360, 640], [375, 667], [360, 900], [412, 915], [600, 640], [601, 640], [640, 640], [641, 640],
  [601, 901], [768, 1024], [640, 360], [640, 520], [640, 521], [640, 560], [640, 561], [800, 450],
  [1920, 360], [1280, 600], [1280, 720], [1920, 1080],
  // These have room for only slightly larger text, which may leave the panel short of room.
  [380, 680], [380, 940], [380, 1030], [680, 380], [680, 510], [680, 590],
]

// Runs in the page. `counts` says how many elements each selector should match. Each of those, with
// all its words, has to be whole on the screen, inside any other that holds it, and clear of the
// rest. With `mayScroll`, each is scrolled to first.
function findFaults(counts, mayScroll) {
  document.getAnimations().forEach(animation => animation.finish())
  const slack = 0.6, faults = []
  const holds = (outer, inner) =>
    inner.left >= outer.left - slack && inner.right <= outer.right + slack &&
    inner.top >= outer.top - slack && inner.bottom <= outer.bottom + slack
  const meets = (a, b) =>
    Math.min(a.right, b.right) - Math.max(a.left, b.left) > slack &&
    Math.min(a.bottom, b.bottom) - Math.max(a.top, b.top) > slack
  const clips = element => getComputedStyle(element).overflow !== "visible"

  // A line's box is taller than its letters, so only its middle counts.
  function wordsOf(node) {
    if (node instanceof Element) return clips(node) ? [] : [...node.childNodes].flatMap(wordsOf)
    const range = new Range()
    range.selectNodeContents(node)
    return [...range.getClientRects()]
      .map(line => new DOMRect(line.x, line.y + line.height / 4, line.width, line.height / 2))
  }

  function framesOf(element) {
    const parent = element.parentElement
    if (!parent || element.matches("dialog")) return [new DOMRect(0, 0, innerWidth, innerHeight)]
    return clips(parent) ? [parent.getBoundingClientRect(), ...framesOf(parent)] : framesOf(parent)
  }

  const parts = Object.entries(counts).flatMap(([selector, count]) => {
    const elements = [...document.querySelectorAll(selector)]
    if (elements.length !== count) faults.push(`${elements.length} of ${selector}, not ${count}`)
    return elements.map(element => ({ selector, element }))
  })
  const boxesOf = element => [element.getBoundingClientRect(), ...wordsOf(element)]
  for (const { selector, element } of parts) {
    if (mayScroll) element.scrollIntoView({ block: "nearest" })
    const boxes = boxesOf(element)
    const isWithin = frame => boxes.every(box => holds(frame, box))
    if (boxes[0].height < 4 || boxes[0].width < 1 || !framesOf(element).every(isWithin)) {
      faults.push(`${selector} isn't wholly in view`)
    }
    for (const other of parts.filter(other => !element.contains(other.element))) {
      if (other.element.contains(element)) {
        if (!isWithin(other.element.getBoundingClientRect())) {
          faults.push(`${selector} spills out of ${other.selector}`)
        }
      } else if (boxesOf(other.element).some(theirs => boxes.some(box => meets(box, theirs)))) {
        faults.push(`${[selector, other.selector].sort().join(" and ")} overlap`)
      }
    }
  }
  if (mayScroll) document.querySelectorAll("dialog, dialog *").forEach(each => each.scrollTop = 0)
  return [...new Set(faults)]
}

export const notInView = (page, counts) => page.run(findFaults, counts, false)

export const notInReach = (page, counts) => page.run(findFaults, counts, true)

// Runs in the page, and gives each run of words with its size in pixels.
function measureWords() {
  const walker = document.createTreeWalker(document.body, NodeFilter.SHOW_TEXT), words = []
  while (walker.nextNode()) {
    const { data, parentElement } = walker.currentNode
    if (data.trim()) words.push([data, parseFloat(getComputedStyle(parentElement).fontSize)])
  }
  return words
}

// Words are never smaller than usual. They grow in a window that's a tenth larger than the smallest,
// and in a large one they all grow as much as was asked.
function wronglySized(words, usual, pixels, width, height) {
  const growths = words.map(([, size], i) => size / usual[i][1])
  const least = width >= 1920 && height >= 1080 ? pixels / 16 : 1
  const hasRoom = Math.min(width, height) >= 396 && Math.max(width, height) >= 704
  const small = words.find((_, i) => growths[i] < least - 0.001)
  if (small) return [`"${small[0]}" is too small`]
  return hasRoom && pixels > 16 && Math.max(...growths) <= 1 ? ["no words have grown"] : []
}

// Reports what `look` finds in each window, with a mouse and with a touch screen, in the usual size
// of text and in each of the larger sizes.
export async function inEveryWindow(page, report, screen, largerSizes, look) {
  for (const pointer of ["touch", "mouse"]) {
    await page.setTouchScreen(pointer === "touch")
    for (const [width, height] of largeTextWindows) {
      await page.resize(width, height)
      let usual
      for (const pixels of [16, ...largerSizes]) {
        await page.setTextSize(pixels)
        const [found, words] = await Promise.all([look(), page.run(measureWords)])
        usual ??= words
        report(
          `${screen}, ${width} by ${height}, ${pointer}, text of ${pixels}`,
          [...found, ...wronglySized(words, usual, pixels, width, height)],
        )
      }
    }
  }
  await page.setTextSize(16)
}
