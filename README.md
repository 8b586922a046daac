# Unbricking the Kiln

A one-button game on a 2D canvas. The firing is over, the market opens at eight, and your pots are
still glowing behind a wall of loose bricks. A gloved hand wanders across the wall by itself.
**Tap, click or press Space** to pull the brick beneath it. P pauses, and M mutes.

Low gaps draw cold air in and high gaps let heat out, which cools the pots between them. Once a pot
is uncovered and down to 200°, the same press lifts it out: whole, crazed or cracked. Dots show
where the hand is going. The brick beneath it is outlined in yellow if pulling it would risk a pot,
and in red if other bricks would fall. There are five firings, and the browser keeps your best at
each.

It's written in Stet, whose pages are experimental. It has been tried only in Chromium.

    stet run --watch    # serves it at http://127.0.0.1:8080
    stet test           # needs Node 22.15 or later, and Chromium
    stet prove
    stet release        # writes the site to site/dist

## The rules

The brief, SPEC.md, is loose, so the numbers here are this game's own choices.

- A second is a minute on the clock. The game pauses when you leave its window.
- A brick is supported by the floor, or by any one standing brick that it overlaps in the course
  below. Ten fallen bricks are a collapse, which ends the game. A falling brick never hits a pot.
- Air comes in at the gaps below the average height of all the gaps, and leaves by those above it.
  The further it climbs, the stronger it is. A pot also cools a little through a sealed door, and
  more through a gap in front of it.
- A pot can bear to lose 120° a minute, divided by its thickness in millimeters. Any faster, and it
  throbs red while a bar fills with its strain. It crazes halfway along the bar, and cracks at the
  end. The strain drains away once the cooling slows.
- A whole pot sells for its price, a crazed one for half, and one that's cracked or still inside for
  nothing. A fallen brick costs two coins. Emptying the kiln earns a coin for every two minutes to
  spare, and a star. An emptied kiln earns a second star if every pot is whole, and another if no
  brick fell.

## What's proved

- No brick stands without support, and none has fallen that still has any. Only a pull changes the
  wall, and time never does. A brick that has gone never comes back. Which bricks rest on which is
  only tested, and that a new door is soundly laid is checked each time that one is built.
- Every brick is counted just once, as standing, removed or fallen, and a pull neither adds nor
  loses one.
- During a game, a press removes the brick that was found beneath the hand, and no other. Finding
  that brick is only tested.
- Until a pot has cracked, its strain builds just when it cools faster than its own thickness
  allows. It's harmed only while that's so, and only after three seconds of unbroken warning. It
  crazes before it cracks, and never mends. That the warning is drawn is only tested.
- Pulling a brick and lifting a pot do no damage in themselves, and a pot that's out of the kiln is
  cool and comes to no more harm.
- A pot fetches its full price just when it's out and whole, and nothing just when it's cracked or
  still inside. Takings are never negative, and adding a result never lowers a record.

## What's only tested

- The draft: which way it runs, which pots it reaches and how fast it cools them.
- The hand's path, the warning of what a pull would do, the clock and the ways that a game ends.
- Half prices, the bonus, breakage and stars.
- That each firing can be won. A scripted player who heeds the outlines has to unload it flawlessly
  in at least seven games of ten, and one who pulls every brick in none.
- The page. Tests play whole games, and read back the panel, the results and the saved records. They
  read the canvas's pixels for a gap, a stacked brick, rubble, cold air, a warning and the bench.

The rest of the picture was checked by eye. The sounds run in the tests, but nobody has listened to
them.

## The code

Everything is in site/src.

- rules/ has the game, with no vars or views. Begin with wall.stet and pot.stet.
- picture/ draws on the canvas, from the game and a journal of what has happened in it.
- session.stet has the state, and app.stet puts the views together.

The page uses Stet's look, icons, dialog and shortcuts. It leaves out extra/data_table, since the
pots are live gauges with nothing to sort or filter, and toasts, since news of a pot belongs on the
pot, where the player is looking.
