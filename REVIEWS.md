# Reviews

## 2027-01-09, after "Hurry the clock"

Two small bugs, both in the page. I found none in the rules of the wall, the pots or the market.

### Bugs

**1. On a small phone, the takings and "Try again" are out of sight.**

- Input: in a 360 by 640 window with a touch screen, start The great fair, tap Hurry, and pull
  nothing until the results show.
- Right answer: the takings and "Try again" are in view. README.md says that in a window of this
  size "nothing that the player needs has to be scrolled to". Its list of those things stops short
  of the results, but they give the score, and on a phone their buttons are the only way on.
- What it did: the results are cut off after "Pots sold", with no takings and no button showing.
  The middle of "Try again" is 717 pixels down. A tap outside does nothing. Scrolling reaches both.
- Also seen, after perfect unloadings on a touch screen: at 360 by 640, the buttons are hidden in
  Overslept and cut in Kitchen ware and Top-heavy. At 375 by 667, The great fair's is hidden. At 640
  by 360 the buttons show, but the takings are hidden in all five firings. A mouse fares much the
  same.

**2. After a click on "Keep going", Space can bring the question back.**

- Input: start a game with Space, press P, press Tab to reach Start over, and press Enter. Click or
  tap "Keep going", and then press Space.
- Right answer: the game carries on. README.md says "A click or a tap on a button leaves Space to
  the game", and it does carry on if Start over was clicked too.
- What it did: "Give up this unloading?" shows again. Nothing is lost.

### For the owner to decide

- Hurrying slows to a minute a second for a warning's first three seconds, which the ticket didn't
  ask for. It then speeds up even if the pot is still warning. I saw a pot go from crazed to cracked
  in 0.7 seconds, too soon to put a brick back. Should it stay slow for the whole warning?
- Reloading the page throws away a game in progress without asking. Should "given up only when the
  player has been asked" cover that?
- At 1920 by 1080, a double click on "Give up" or "Try again" also starts the next game's clock, so
  the player gets no chance to choose a firing.
- README.md says that no real phone, screen reader, Safari or Firefox has been tried, and that
  nobody has heard the sounds. I couldn't try those either.

### What I tried

- The built page in Chromium, with keys, a mouse and touch: held keys, double and triple presses,
  Caps Lock, switching tabs, and reloading.
- Whole games of every firing, including careful, rash, idle and collapsing ones, some of them
  hurried. The counts and the takings added up.
- Records from two tabs, a saved record that was cut short or had odd figures, and storage that was
  full or refused. No readable record was lost, and the page says when it can't save.
- The first screen, and the hurried panel of four firings, in 787 sizes of window from 360 by 640
  and 640 by 360 up, with a mouse and with touch. Nothing was out of view.
- The proved rules, in 300 generated games with uneven frames, random hurrying and 464 put-backs.
  Support, the forecast and the put-backs all held. The shortest warning before harm was 2.945
  seconds, which is within a frame of three.
- One yellow pull followed by put-backs alone, in 197 games. Every pot was saved, hurried or not.
