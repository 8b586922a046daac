// What each screen has to show, as selectors with the number of matches for each.

export const firstScreen = {
  ".panel h1": 1, "header button": 1, ".lead": 1, "legend": 1, "label": 5, "label > input + span": 5,
  "label small": 5, "label .stars": 5, ".details h2": 1, "#press": 1,
}

const controls = { ".panel h1": 1, ".clock > *": 3, ".counts dl > div": 4, "#press": 1 }
export const playing = { ...controls, "header button": 3 }
export const paused = { ...controls, "header button": 4, ".curtain": 1 }
export const question = { ".confirm h2": 1, ".confirm button": 2 }

// A cracked pot has no bar.
export function gauges(count, bars = count) {
  return { ".wares li": count, ".portrait": count, ".pace": bars, ".degrees": count, ".condition": count }
}
