# Unbricking the Kiln

This is a one-button game on a 2D canvas. The firing is over, the market opens at eight, and your
pots are still glowing behind a wall of loose bricks. A gloved hand wanders across the wall by
itself, and a press pulls the brick beneath it. Low gaps draw cold air in and high gaps let heat
out, which cools the pots between them. You try to get every pot out in time, without cracking one
or bringing the wall down. There are five firings, and the browser keeps your best at each.

## Run it and play

The game is written in Stet, whose pages are experimental. You need Node 22.15 or later, and the
tests need Chromium too. This serves it at http://127.0.0.1:8080:

    stet run --watch

1. Leave First light chosen, and press Space to start the clock. A tap or a click on the kiln does
   the same as Space. H hurries the clock, P pauses, and M mutes.
2. Watch the dots, which show where the hand is going. Press when the brick beneath it is outlined
   in white. Yellow means that the pull would risk a pot, and red that other bricks would fall.
3. Open the top of the wall first. Then pull a lower brick, and watch the draft cool the pots.
4. If a pot throbs red, it's cooling too fast. A dashed violet outline may then mark a gap, and a
   press there puts its brick back.
5. Once a pot is uncovered and down to 200°, a press lifts it out, whole, crazed or cracked. Lift
   all three before 8:00.

This example plays the opening for you. It starts the clock, pulls a brick and waits a moment.

    stet eval site/src/app.stet <<'END'
    tab = open_tab("/"); tab.press("space"); tab.press("space"); wait(3500ms)
      tab.texts(css(".clock strong, .tally dd"))
    END

Its last line gives the time, and the bricks that are standing, removed and fallen:

    tab.texts(css(".clock strong, .tally dd")) => ["6:03", "66", "1", "0 of 10"]

## What's proved, and what's only tested

`stet prove` proves these things for every game:

- No brick stands without support, and one falls only when a pull leaves it with none. Every brick
  is counted just once, as standing, removed or fallen.
- Only a press changes the wall, and it pulls or puts back only the brick beneath the hand. No more
  than three go back, and none takes an uncracked pot inside over its limit.
- A pot is harmed only while it cools faster than its own thickness allows, and only after three
  minutes of unbroken warning on the clock.
- The same wall, left for the same minutes, leaves every pot the same, hurried or not.
- The forecast behind the outlines names just the bricks that would fall and the pots at risk.
- The game ends, and its takings and stars are worked out, as the rules below say.

The rest is only tested. That includes how much air the gaps let through and how fast it cools a
pot, where the hand goes, and that each firing can be won. It also includes nearly all of the page:
the controls, the layout, the picture and saving. `stet test --scripts` runs all the tests, which
takes about ten minutes.

That's all you need to begin. The rest of this page has [the rules](#the-rules),
[the known limits](#known-limits), [how far the checks go](#how-far-the-checks-go) and
[a guide to the code](#the-code).

## The rules

The brief, SPEC.md, is loose, so the numbers here are this game's own choices.

**The wall and the draft**

- A brick is supported by the floor, or by any one standing brick that it overlaps in the course
  below. One that loses its support falls. A falling brick never hits a pot.
- The gaps are the bricks that have been removed or have fallen. Air leaves by those above their
  average height, and comes in at the rest. The further it climbs, the stronger it is. A pot also
  cools a little through a sealed door, and more through a gap in front of it.
- The brick beneath the hand is outlined in red if pulling it would bring others down. Otherwise
  it's yellow if the pull would leave an uncracked pot inside over its limit, with more air than it
  has now.

**The pots**

- A pot can bear to lose 120° a minute, divided by its thickness in millimeters. Any faster, and it
  throbs red while a bar fills with its strain. It crazes once that's past halfway, cracks at the
  end, and never mends. The strain drains away once the cooling slows.
- A press lifts the pot beneath the hand just if that's uncovered and down to 200°. Time never lifts
  or warms a pot, and one that's out of the kiln comes to no more harm.

**The clock and the market**

- A second is a minute on the clock, unless it's hurried. The game pauses when you leave its window.
- A game ends when the kiln is empty, the time is up, or ten bricks have fallen, which is a
  collapse. After that, neither time nor a press changes the wall or a pot.
- A whole pot sells for its price, a crazed one for half, and one that's cracked or still inside for
  nothing. A fallen brick costs two coins, but takings are never negative. Emptying the kiln earns a
  coin for every two minutes to spare, and a star. An emptied kiln earns a second star if every pot
  is whole, and another if no brick fell.
- A result never lowers a record, or changes another firing's.
- Not every game has to be winnable. The hand wanders at random, and doesn't always reach the right
  bricks in time. That luck is part of the game.

**Putting a brick back**

- Up to three bricks can be put back in an unloading, at no cost in coins or stars. Each goes into
  its own gap, and is then a standing brick like any other. No pot mends. A fallen brick is broken:
  its gap is never filled, and it stays fallen even when a brick goes back beneath its place.
- A gap helps if its brick was removed and would have support, and closing it would bring less air
  to some pot that's cooling too fast, and would leave none both over its limit and with more air
  than it has now. Only uncracked pots inside the kiln count.
- Of the gaps that help, the one whose brick was pulled last is marked, wherever the hand is.
  There's no mark once all three are spent, or the game has ended.
- A press over the marked gap puts its brick back, unless a pot that's ready to lift is beneath the
  hand, which comes first. The gap is tinted while a press would fill it.
- Once a press has pulled a brick or put it back, no press can reverse that until the hand has left
  that brick's place. Meanwhile neither the button nor an outline offers it, but a marked gap keeps
  its mark.
- The hand keeps to the stops that its dots show. Each new stop is the middle of the marked gap,
  unless that's already among the stops ahead. The one that it's leaving isn't ahead of it. It may
  come too late.
- The brick flies back from the stack, and the last one on the stack takes its place there.
- The number left is in view wherever the count of bricks is, and the results say how many were
  used, if any. A screen reader is told when a gap comes to be marked, when none is any longer, and
  when a brick has gone back. It isn't told where the hand is.

**Hurrying**

- The Hurry button, or H, turns hurrying on and off, in play or during a pause. Before a game, after
  one, or while the question about giving up is showing, H does nothing. A new game is unhurried.
- Hurrying runs the clock at four minutes a second, and the pots cool in step with it. The hand
  keeps its usual pace. Prices, the bonus, stars and records go by the clock.
- Hurrying changes no pot's fate: the same wall, left for the same minutes on the clock, leaves
  every pot with the same heat, strain and condition. A hurried game can still turn out differently,
  since the hand reaches fewer bricks in those minutes.
- **A pot still warns for three real seconds before it's harmed.** So for the first three seconds of
  any warning by a pot in the kiln, the clock runs at a minute a second. Hurrying stays on, and the
  clock then speeds up again by itself, even if the pot is still warning.
- "×4" is beside the clock just while that's running fast, and so not during a pause or those three
  seconds. The button shows whether hurrying is on.

**The controls**

- The pause button stays where it is during a pause, and carries on when it's pressed again. Start
  over appears beside Hurry, and asks first: a game in progress is given up only when the player has
  been asked and has said so, and it saves no record. While the question is up, nothing pulls a
  brick or restarts the clock. "Keep going", or Escape, goes back to the pause.
- One press of a key or a pointer does one thing, so working Hurry, Pause, Mute or Start over never
  pulls a brick, puts one back or lifts a pot. Space works a button that was reached by the
  keyboard, as Enter does. A click or a tap on a button leaves Space to the game, and so does
  choosing a firing by any means.
- A double click or tap on a button of the question or the results does just what a single one does.
  For half a second after the first, a press that begins within 48 pixels of it does nothing. Keys
  work at once.

**The panel and the sound**

- In any window that's at least 360 by 640, or 640 by 360, nothing that the player needs has to be
  scrolled to. In a game that's every pot's gauge, the clock, the count and the buttons. The gauges
  are shown in full if they all fit. Otherwise they lose their line of words, and then their names,
  and the kiln gives up no room to them. Before a game it's the five firings with their stars, how
  to play and the start button. The longer rules are below those, and their heading stays in view.
  After one it's the results' headline, stars, takings and buttons. The pots and the lines of the
  sum scroll between those if they must.
- All that holds with the browser's text at any size from 16 up to a limit of 24 pixels, and nothing
  overlaps. Words grow as far as the window has room, which is not at all in the smallest, and are
  never smaller than at 16. A panel that's beside the kiln widens with them.
- The notch on a gauge is the pot's limit, and shows even when the bar has passed it.
- In high contrast (forced colors), the bars and notches are drawn in the theme's colors. The chosen
  firing has a thick outline, as does the gauge of a pot that's warning, and an earned star is solid.
- Whenever the browser has the sound suspended, each finished tap, click or key press asks for it to
  resume. A refusal does nothing to the game, and the sounds that are missed aren't played later.
  Mute silences everything, even a sound that has begun.

## Known limits

- Reloading or closing the page loses a game in progress without asking.
- Each finger is a press, even in a pinch.
- H, P and M need a keyboard layout that has those letters.
- The notice that saving failed can cover the big button until it's dismissed.
- A screen reader's newer news replaces the older.
- The title may be cut short in a narrow panel.
- The game has been tried only in Chromium. **No real phone has been tried,** nor a real screen
  reader or contrast theme, and nobody has listened to the sounds.

## How far the checks go

No proof rules out a crash or a hang, and the little that's proved of the page rests on Stet's
experimental model of one. A *tick* is a tenth of a minute on the clock, and a *step* is the move
forward in time that the page makes in each frame.

- **The wall.** It's proved that a brick rests on just those that it overlaps below, that a fallen
  one stays fallen, and that a press pulls the standing brick beneath the hand, unless it's a double
  tap. That a new door is soundly laid is checked each time that one is built.
- **A double tap.** It's proved that once a press has changed the wall, no other does until the hand
  has moved away, and then one can. That "away" means out of that very brick's place is only tested.
- **Putting back.** Which gap is marked, and when a press fills it, are proved. So is that the brick
  goes onto support, moves no other, changes no pot, and brings no more air to one that stays over
  its limit. The mark and the forecast rely on amounts of air that are only tested.
- **The hand.** Choosing a new stop is proved to leave the others ahead as they were. That the hand
  goes to each, makes for the marked gap and keeps its pace while hurrying is only tested.
- **Cooling.** It's proved that each tick cools every pot inside once, by the air at its own place
  through the gaps as they then are, and that more air never cools a pot more slowly. So is that, at
  the same heat and in the same draft, a thin pot is never over its limit while a thicker one isn't.
- **The pots.** Their rules are proved, and so is that a press does no harm at that instant. That a
  warning can be seen, and lasts three real seconds, is only tested. So is which bricks cover a pot,
  though for every pot and brick.
- **A stall.** It's proved that no step is over a tenth of a second, which is at most two ticks, or
  eight while the clock runs fast. That the page passes on each frame and each press just once, and
  so never skips a warning by catching up, is only tested.
- **Hurrying.** It's proved that turning it on or off changes nothing else, that the page allows
  that only in play or in a pause, and that the rules begin each game unhurried. So is when the
  clock may run fast, and that no step uses more than two ticks of a warning's first three minutes.
  That the clock really runs at a minute a second, or at four beside "×4", is only tested.
- **Records.** Adding a result is proved to lower none, and to change no other firing's. That a
  finished game's result is added in that way, and saved, is only tested.
- **Giving up.** It's proved that the page sets up a new game only after a yes to a question, or
  when a firing is chosen, which leaves a game in progress alone. What the question says, that the
  game stands still meanwhile, and that no other code replaces the game, are only tested.

The tests go this far:

- Slow models check each pot's exposure and the mark, on generated walls. In generated games that
  are hurried at random, each warning is timed and each pot's fate compared with an unhurried one's.
- A scripted player who heeds the outlines has to unload each firing flawlessly in at least seven
  games of ten, and one who pulls every brick in none.
- Page tests play whole games, and read back the panel, the results and the saved records. After
  every event, they check that a game which has ended isn't left in play. Random keys, clicks and
  taps are compared with a model of the controls, as is each way into the question and out of it.
- The layout is measured in over 20 sizes of window, with a mouse and with a touch screen, in one
  set of fonts. The text is of 16, 17, 20 and 24 pixels, or 16 and 24 for the results. The kiln and
  the controls are looked for in windows from 320 by 256 up.
- High contrast is tested as Chromium emulates it, dark and light. Each bar, notch, star and outline
  is taken away in turn, and the screen's pixels have to change plainly.
- In generated games, each piece of news for a screen reader differs from the one before, so that
  none goes unspoken.
- The canvas's pixels are compared with a game that's played by the rules alone, for the glove, its
  dots, the outlines, the mark, the strain bars and the damage to pots. Other tests look for gaps,
  the stack, rubble, cold air and the bench. The rest of the picture, such as its words, was checked
  by eye, and so were a notch's usual color and Hurry's lit icon.
- Tests stand in for a browser that resumes the sound, one that refuses and one that never answers.
  No test measures the sound itself. That was done once by hand in Chromium, where a tap or a key
  resumed it, a refusal changed nothing, no missed sound came late, and Mute left it silent.

## The code

`stet release` proves and tests the game, and writes the site to site/dist. The program is in
site/src, and most files there have their tests beside them.

- rules/ has the game, with no vars or views. Begin with wall.stet and pot.stet, and go on to
  kiln.stet and game.stet.
- session.stet has the state, and input.stet decides who gets each key and each click.
- app.stet puts the views together: stage.stet, briefing.stet, gauges.stet and results.stet, and the
  small icon_button.stet and portrait.stet. words.stet and sound.stet tell the player what happens.
- picture/ draws on the canvas, from the game and the record of it in journal.stet. Begin with
  scene.stet. The colors that tell the player something are in signals.stet.
- A view's styles are in the sheet beside it, and the frame's are in site/style.css. Read
  site/larger_text.css before you add a line to the panel.

The tests of rules that span several files are filed by rule.

- controls/ has one press, the space bar, held keys, pausing, giving up and double clicks.
  hurry.tests and put_back.tests have those two features as the player sees them.
- in_view/ has what each screen must show, and its windows.tests says what each list of windows is
  for.
- The helpers are in rules/helpers.tests, driving.tests, pixels.tests and twin.tests. The last plays
  a game on the page and by the rules at once, with a seed that it fixes through seeds.stet.
- The scripts in test/, at the project's top, drive Chromium themselves. A page test can't change
  the size of text, force colors or read the color of words.

The page uses Stet's look, icons, dialog and shortcuts. It leaves out extra/data_table, since the
pots are live gauges with nothing to sort or filter, and toasts, since news of a pot belongs on the
pot, where the player is looking.
