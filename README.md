# Unbricking the Kiln

A one-button game on a 2D canvas. The firing is over, the market opens at eight, and your pots are
still glowing behind a wall of loose bricks. A gloved hand wanders across the wall by itself.
**Tap, click or press Space** to pull the brick beneath it. H hurries the clock, P pauses, and M
mutes.

Low gaps draw cold air in and high gaps let heat out, which cools the pots between them. Once a pot
is uncovered and down to 200°, the same press lifts it out: whole, crazed or cracked. Dots show
where the hand is going. The brick beneath it is outlined in yellow if pulling it would risk a pot,
and in red if other bricks would fall. When a pot cools too fast, a dashed violet outline may mark a
gap where the same press puts the brick back. There are five firings, and the browser keeps your
best at each.

It's written in Stet, whose pages are experimental. It has been tried only in Chromium.

    stet run --watch    # serves it at http://127.0.0.1:8080
    stet test           # needs Node 22.15 or later, and Chromium
    stet test --scripts # also checks the results' layout, larger text and high contrast
    stet prove
    stet release        # writes the site to site/dist

## The rules

The brief, SPEC.md, is loose, so the numbers here are this game's own choices.

- A second is a minute on the clock, unless it's hurried. The game pauses when you leave its window.
- A brick is supported by the floor, or by any one standing brick that it overlaps in the course
  below. Ten fallen bricks are a collapse, which ends the game. A falling brick never hits a pot.
- Air leaves by the gaps above the average height of all the gaps, and comes in at the rest. The
  further it climbs, the stronger it is. A pot also cools a little through a sealed door, and more
  through a gap in front of it.
- A pot can bear to lose 120° a minute, divided by its thickness in millimeters. Any faster, and it
  throbs red while a bar fills with its strain. It crazes halfway along the bar, and cracks at the
  end. The strain drains away once the cooling slows.
- A whole pot sells for its price, a crazed one for half, and one that's cracked or still inside for
  nothing. A fallen brick costs two coins. Emptying the kiln earns a coin for every two minutes to
  spare, and a star. An emptied kiln earns a second star if every pot is whole, and another if no
  brick fell.
- Not every game has to be winnable. The hand wanders at random, and doesn't always reach the right
  bricks in time. That luck is part of the game.

**Putting a brick back**

- Up to three bricks can be put back in an unloading, at no cost in coins or stars. Each goes into
  its own gap, and is then a standing brick like any other. No pot mends. A fallen brick is broken:
  its gap is never filled, and it stays fallen even when a brick goes back beneath its place.
- A gap helps if its brick was removed and would have support, and closing it would bring less air
  to some pot that's cooling too fast, and would leave none both over its limit and with more air
  than it has now. Only uncracked pots inside the kiln count.
- Of the gaps that help, the one whose brick was pulled last is marked, wherever the hand is.
  There's no mark once all three are spent, or the game has ended.
- A press over the marked gap puts its brick back, unless a pot that's ready to lift is beneath the
  hand, which comes first. The gap is tinted while a press would fill it.
- Once a press has pulled a brick or put it back, no press can reverse that until the hand has left
  that brick's place. Meanwhile neither the button nor an outline offers it, but a marked gap keeps
  its mark.
- The hand keeps to the stops that its dots show. Each new stop is the middle of the marked gap,
  unless that's already among the stops ahead. The one that it's leaving isn't ahead of it. It may
  come too late.
- The brick flies back from the stack, and the last one on the stack takes its place there.
- The number left is in view wherever the count of bricks is, and the results say how many were
  used, if any. A screen reader is told when a gap comes to be marked, when none is any longer, and
  when a brick has gone back. It isn't told where the hand is.

**Hurrying**

- The Hurry button, or H, turns hurrying on and off, in play or during a pause. Before a game, after
  one, or while the question about giving up is showing, H does nothing. A new game is unhurried.
- Hurrying runs the clock at four minutes a second, and the pots cool in step with it. The hand
  keeps its usual pace. Prices, the bonus, stars and records go by the clock.
- Hurrying changes no pot's fate: the same wall, left for the same minutes on the clock, leaves
  every pot with the same heat, strain and condition.
- **A pot still warns for three real seconds before it's harmed.** So for the first three seconds of
  any warning by a pot in the kiln, the clock runs at a minute a second. Hurrying stays on, and the
  clock then speeds up again by itself, even if the pot is still warning.
- "×4" is beside the clock just while that's running fast, and so not during a pause or those three
  seconds. The button shows whether hurrying is on.

**The controls, the panel and the sound**

- The pause button stays where it is during a pause, and carries on when it's pressed again. Start
  over appears beside Hurry, and asks first: a game in progress is given up only when the player has
  been asked and has said so, and it saves no record. While the question is up, nothing pulls a
  brick or restarts the clock. "Keep going", or Escape, goes back to the pause.
- One press of a key or a pointer does one thing, so working Hurry, Pause, Mute or Start over never
  pulls a brick, puts one back or lifts a pot. Space works a button that was reached by the
  keyboard, as Enter does. A click or a tap on a button leaves Space to the game, and so does
  choosing a firing by any means.
- A double click or tap on a button of the question or the results does just what a single one does.
  For half a second after the first, a press that begins within 48 pixels of it does nothing. Keys
  work at once.
- In any window that's at least 360 by 640, or 640 by 360, nothing that the player needs has to be
  scrolled to. In a game that's every pot's gauge, the clock, the count and the buttons. The gauges
  are shown in full if they all fit. Otherwise they lose their line of words, and then their names,
  and the kiln gives up no room to them. Before a game it's the five firings with their stars, how
  to play and the start button. The longer rules are below those, and their heading stays in view.
  After one it's the results' headline, stars, takings and buttons. The pots and the lines of the
  sum scroll between those if they must.
- All that holds with the browser's text at any size from 16 up to a limit of 24 pixels, and nothing
  overlaps. Words grow as far as the window has room, which is not at all in the smallest, and are
  never smaller than at 16. A panel that's beside the kiln widens with them.
- The notch on a gauge is the pot's limit, and shows even when the bar has passed it.
- In high contrast (forced colors), the bars and notches are drawn in the theme's colors. The chosen
  firing has a thick outline, as does the gauge of a pot that's warning, and an earned star is solid.
- Whenever the browser has the sound suspended, each finished tap, click or key press asks for it to
  resume. A refusal does nothing to the game, and the sounds that are missed aren't played later.
  Mute silences everything, even a sound that has begun.

**Known, and left as they are**

- Reloading the page loses a game without asking.
- Each finger is a press, even in a pinch.
- H, P and M need a keyboard layout that has those letters.
- The notice that saving failed can cover the big button until it's dismissed.
- A screen reader's newer news replaces the older.
- The title may be cut short in a narrow panel.

## What's proved

The proofs are about the game's rules. Except where it says "the page" below, the page around them
is only tested: what it draws and saves, and that it passes on each press and each frame just once.
What's proved of the page rests on Stet's experimental model of one. No proof rules out a crash or a
hang.

A *tick* is a tenth of a minute on the clock. A *step* is one move forward in time, which the page
makes once in each frame.

**The wall**

- No brick stands without support, and one falls only when a pull leaves it with none. A brick rests
  on just those that it overlaps in the course below. That a new door is soundly laid is checked
  each time that one is built.
- Only a press changes the wall, and time never does. A fallen brick stays fallen.
- Every brick is counted just once, as standing, removed or fallen. Neither pulling one nor putting
  one back adds or loses any.
- During a game, a press removes the standing brick beneath the hand, and no other, unless it's a
  double tap. Where the hand is at any moment is only tested.
- A double tap can't undo itself. Once a press has changed the wall, no other does until the hand
  has moved away, and then one can again. That "away" means out of that very brick's place is only
  tested.

**Putting a brick back**

- A gap is marked just when one helps, fewer than three bricks have gone back and the game hasn't
  ended. Of the gaps that help, it's always the one whose brick was pulled last.
- A press puts a brick back just when the hand is over the marked gap and over no pot that's ready,
  and it isn't a double tap. No more than three go back in an unloading, each into its own gap and
  onto support.
- Putting a brick back moves no other, and leaves every pot's heat, strain and condition as they
  were. It takes no uncracked pot inside over its limit, and brings no more air to one that stays
  over it.
- Choosing a new stop for the hand leaves the others ahead of it as they were. That the hand really
  goes to each, and that it makes for the marked gap, are only tested.

**The pots**

- In each tick, every pot in the kiln is cooled once, by the air that reaches its own place through
  the wall as it then stands. The gaps are just the bricks that have gone. How much air they let
  through, and how much heat that takes from a pot, are only tested. The mark and the forecast rely
  on those amounts too.
- Until a pot has cracked, its strain builds just when it loses more than 120° a minute divided by
  its own thickness, and otherwise drains away. At the same heat and in the same draft, a thin pot
  is never over its limit while a thicker one is within its own. More air never cools a pot more
  slowly.
- A pot is harmed only while it cools too fast, and only after three minutes of unbroken warning on
  the clock. It crazes just when its strain passes halfway, cracks just when that reaches the end,
  and never mends. That the warning can be seen, and lasts three real seconds, hurried or not, is
  only tested.
- However long the browser stalls, the page takes no step of more than a tenth of a second. That's
  at most two ticks, or eight while the clock runs fast. That it doesn't catch up by taking many
  steps at once, and so skip a warning, is only tested.
- A press does no harm at that instant, though the draft that it lets in may do so later.
- A press lifts the pot beneath the hand just if that's uncovered and down to 200°. Which bricks
  cover a pot is only tested, though for every pot and brick.
- Time never lifts or warms a pot, and one that's out of the kiln comes to no more harm.

**Hurrying**

- The same wall, left for the same minutes on the clock, leaves every pot with the same heat, strain
  and condition, hurried or not. A hurried game can still turn out differently, since the hand
  reaches fewer bricks in those minutes.
- Turning hurrying on or off changes nothing else in the game, so it pulls no brick, puts none back
  and lifts no pot. The page allows it only in play or during a pause. The rules begin each game
  unhurried.
- The clock may run fast just when hurrying is on, the game hasn't ended and no uncracked pot inside
  is in the first three minutes of a warning. No step uses more than two ticks of those minutes,
  even the one in which the warning begins. That the clock really is faster is only tested.

**The forecast and the market**

- The forecast, which decides the color of a brick's outline, names just the bricks that pulling it
  would bring down. It names a pot just if that's uncracked and inside, and the pull would leave it
  over its limit with more air than it has now.
- A game ends just when the kiln is empty, ten bricks have fallen or the time is up. After that,
  neither time nor a press changes the wall or a pot.
- Prices, the cost of fallen bricks, the bonus and each star are as the rules above say, and takings
  are never negative.
- Adding a result to the records never lowers one, or changes another firing's. That a finished
  game's result is added in that way, and saved, is only tested.

**Giving up**

- The page sets up a new game only when a firing is chosen, which leaves a game in progress alone,
  or after the player has answered yes to a question. What the question says, that the game stands
  still meanwhile, and that no other code replaces the game, are only tested. Reloading or closing
  the page loses a game in progress without asking.

## What's only tested

- The draft: which way it runs, which pots it reaches and how fast it cools them. Each pot's
  exposure is compared with a slow model, on generated walls.
- The mark is also compared with a slow model, in generated unloadings.
- The hand's path, and that hurrying leaves its pace alone.
- That the clock runs at a minute a second, or at four with "×4" beside it. In generated games that
  are hurried at random, each pot's warning is timed and its fate compared with an unhurried kiln's.
- That each firing can be won. A scripted player who heeds the outlines has to unload it flawlessly
  in at least seven games of ten, and one who pulls every brick in none.
- The page. Tests play whole games, and read back the panel, the results and the saved records. They
  pause it by a key, by leaving the window and by hiding the tab. After every event, they check that
  a game which has ended isn't left in play. They look for the kiln and the controls in windows from
  320 by 256 up, and check there that a pause moves no button. In five small windows, they check the
  same of hurrying.
- That one press does one thing. Random keys, clicks and taps are compared with a model of the
  controls, and so is each way into the question with each way out. Every button of the question and
  the results is pressed three times in a row, by a mouse and by a finger, in four windows.
- That the gauges, the number of put-backs, the firings, the question and the results are in view,
  and don't overlap. They're measured in over 20 sizes of window, with a mouse and with a touch
  screen, in one set of fonts. The text is of 16, 17, 20 and 24 pixels, or 16 and 24 for the results,
  which are those of each firing after the bell, a collapse and a perfect unloading. A notch's place
  and size are measured too, but its usual color was checked by eye.
- High contrast, as Chromium emulates it, dark and light. Each bar, notch, star and outline is taken
  away in turn, and the screen's pixels have to change plainly. No real theme has been tried.
- What a screen reader is given to say. In generated games, each piece of news differs from the one
  before, so that none goes unspoken. No real screen reader has been tried.
- The picture. Tests play a game by the rules alone beside the page's, and compare the canvas's
  pixels with it: the glove and its dots, the three colors of outline, the bricks that would fall,
  the length of each strain bar, and crazing and cracks. They also look for a gap, a stacked brick,
  rubble, cold air, the red of a warning, the pots on the bench, the mark's dashes and its tint, and
  a brick that has gone back. That the stack has no hole is tested on the places of its bricks.
- Asking for the sound. Tests stand in for a browser that resumes it, one that refuses and one that
  never answers, and use taps, clicks and keys on every button of a game and its question.

The rest of the picture, such as the words on it, was checked by eye, and so was Hurry's lit icon.

The sound was also tried once outside the tests, in Chromium with no screen, by suspending it and
measuring its output. A simulated tap or a key resumed it, a refusal changed nothing, no missed
sound came late, and Mute left it silent. No test in the project measures the output. **No real
phone has been tried,** nor Safari or Firefox, and nobody has listened to the sounds.

## The code

The program and its tests are in site/src.

- rules/ has the game, with no vars or views. Begin with wall.stet and pot.stet.
- picture/ draws on the canvas, from the game and a journal of what has happened in it.
- session.stet has the state, and app.stet puts the views together.
- twin.tests has the helpers that play a game on the page and by the rules at once. They fix its
  seed through the port in seeds.stet.
- icon_button.stet decides whether Space is a button's or the game's, and double_click.stet drops
  the rest of a double click on a dialog's button.

The scripts in test/ drive Chromium themselves, since a page test can't change its size of text or
force its colors.

The page uses Stet's look, icons, dialog and shortcuts. It leaves out extra/data_table, since the
pots are live gauges with nothing to sort or filter, and toasts, since news of a pot belongs on the
pot, where the player is looking.
