# Reviews

## 2027-01-09, after "Hurry the clock"

Two small bugs, both in the page. I found none in the rules of the wall, the pots or the market.

### Bugs

**1. On a small phone, the takings and "Try again" are out of sight.**

- Input: in a 360 by 640 window with a touch screen, start The great fair, tap Hurry, and pull
  nothing until the results show.
- Right answer: the takings and "Try again" are in view. README.md says that in a window of this
  size "nothing that the player needs has to be scrolled to". Its list of those things stops short
  of the results, but they give the score, and on a phone their buttons are the only way on.
- What it did: the results are cut off after "Pots sold", with no takings and no button showing.
  The middle of "Try again" is 717 pixels down. A tap outside does nothing. Scrolling reaches both.
- Also seen, after perfect unloadings on a touch screen: at 360 by 640, the buttons are hidden in
  Overslept and cut in Kitchen ware and Top-heavy. At 375 by 667, The great fair's is hidden. At 640
  by 360 the buttons show, but the takings are hidden in all five firings. A mouse fares much the
  same.

**2. After a click on "Keep going", Space can bring the question back.**

- Input: start a game with Space, press P, press Tab to reach Start over, and press Enter. Click or
  tap "Keep going", and then press Space.
- Right answer: the game carries on. README.md says "A click or a tap on a button leaves Space to
  the game", and it does carry on if Start over was clicked too.
- What it did: "Give up this unloading?" shows again. Nothing is lost.

### For the owner to decide

- Hurrying slows to a minute a second for a warning's first three seconds, which the ticket didn't
  ask for. It then speeds up even if the pot is still warning. I saw a pot go from crazed to cracked
  in 0.7 seconds, too soon to put a brick back. Should it stay slow for the whole warning?
- Reloading the page throws away a game in progress without asking. Should "given up only when the
  player has been asked" cover that?
- At 1920 by 1080, a double click on "Give up" or "Try again" also starts the next game's clock, so
  the player gets no chance to choose a firing.
- README.md says that no real phone, screen reader, Safari or Firefox has been tried, and that
  nobody has heard the sounds. I couldn't try those either.

### What I tried

- The built page in Chromium, with keys, a mouse and touch: held keys, double and triple presses,
  Caps Lock, switching tabs, and reloading.
- Whole games of every firing, including careful, rash, idle and collapsing ones, some of them
  hurried. The counts and the takings added up.
- Records from two tabs, a saved record that was cut short or had odd figures, and storage that was
  full or refused. No readable record was lost, and the page says when it can't save.
- The first screen, and the hurried panel of four firings, in 787 sizes of window from 360 by 640
  and 640 by 360 up, with a mouse and with touch. Nothing was out of view.
- The proved rules, in 300 generated games with uneven frames, random hurrying and 464 put-backs.
  Support, the forecast and the put-backs all held. The shortest warning before harm was 2.945
  seconds, which is within a frame of three.
- One yellow pull followed by put-backs alone, in 197 games. Every pot was saved, hurried or not.

## 2027-01-09, a second look

Two more small bugs, both when the browser has an accessibility setting on. I found none in the
rules or the records. The code hasn't changed since the review above, so its findings still stand.

### Bugs

**1. With larger text, the gauges are hidden in a small window, or lie on top of each other.**

- Input: set the browser's default size of text to 20 pixels, in place of 16. In a 360 by 640 window
  with a touch screen, start The great fair.
- Right answer: every pot's gauge is in view. README.md promises that "in any window that's at least
  360 by 640, or 640 by 360". It says that only the usual size of text is tested, but its rule makes
  no exception.
- What it did: the gauges get a strip 38 pixels high, with no bar, notch, heat or condition in view.
  First light's are hidden too. At 640 by 360, the bowl's gauge covers the teapot's heat and
  condition, and its own are out of view. At both sizes, the first screen has to be scrolled to reach
  The great fair.
- Also seen: with text of 24 pixels, The great fair's gauges are cut off at 412 by 915 and at 768 by
  1024. At 1280 by 600, 1366 by 650 and 1920 by 950, both sizes of text fit.

**2. In high contrast, a gauge has no bar and no notch.**

- Input: turn on forced colors, as a Windows contrast theme does, and start a game. I used
  Chromium's emulation of them.
- Right answer: each gauge shows how near its pot is to its limit. README.md says "The notch on a
  gauge is the pot's limit, and shows even when the bar has passed it."
- What it did: every bar and notch is invisible. At 1280 by 720, the line of words still gives the
  figures. In The great fair at 360 by 640 there's no such line, so no gauge shows its pot's pace.
- Also seen: at 800 by 450, where the firings are side by side, nothing marks the one that's chosen.

### For the owner to decide

- Should a pinch count as presses? During a pause, I put two fingers on the kiln, as if to zoom in.
  The first ended the pause, and the second pulled a brick.
- Should the keys work on a keyboard that isn't Latin? With the key events of a Russian layout, H, P
  and M do nothing, and nor does H with a Greek one.
- When storage is full, tapping Mute in a game brings up "Your changes couldn't be saved on this
  device". At 360 by 640 that covers the counts and the big button, and takes its taps, until it's
  dismissed. The clock runs on. Should it go elsewhere?
- A screen reader's news can be replaced within a tenth of a second, as "Cobalt vase is cooling too
  fast. A brick can be put back." was by another pot's warning. A real one may not say both.

### What I tried

All of it was on the site that `stet release` builds, in Chromium.

- 128 scripted games, careful and rash, with random hurrying and pauses, in three long sittings with
  no reload. Their frames were simulated, at 60 to 100 ms. Each press changed the counts just as the
  button had said, and nothing crashed or hung. The shortest warning before harm was 2.92 seconds,
  which is within a frame of three.
- The first screen with a record for every firing, and the panel with cracked pots and eight fallen
  bricks, in play and paused. In 256 sizes of window, with a mouse and with touch, nothing was out of
  view in the usual size of text.
- Going to another page and back. A game came back paused if the browser had kept the page, and was
  otherwise lost, as in a reload.
- Escape and other keys in the results and the question, held Enter, long touches, and double clicks
  on Hurry, Mute and "Next firing". The last never skipped a firing, but at 640 by 360 it started the
  next clock, as the review above saw with "Try again".
- The great fair in real time. The clock kept a minute a second, and the sound never clipped, though
  I measured no collapse. With the processor slowed four times and no GPU, the page drew 8 frames a
  second, and the clock ran at three quarters of its pace.
- Not tried: a real phone, a screen reader, Windows, Safari or Firefox.
