/* How the page copes when the browser's text is set larger than the usual 16 pixels.

   The numbers here rest on two heights. In its roomy layout and on a touch screen, the panel takes
   this much besides its .details:

     before a game    9.9 rems, for its padding, the title and the big button
     in a game       17.3 rems, with the clock and the count of bricks too

   If the panel gains a line, add its height in rems to each number below that's worked out from one
   of those, and run `stet test --scripts --only large_text`. If a small screen has the line too, it
   still has to fit there at 16 pixels, which the tests in src/in_view check. */

/* 1. Everything is sized in rems, so larger text makes it all grow. It stops growing once the window
   is as few rems across or down as its layout needs. The queries are those of style.css. */

:root {
  /* The panel's 23 rems may be 58% of the window's width. */
  --rems-across: 40;
  /* That's the 17.3, and a row of gauges side by side. */
  --rems-down: 24;
  font-size: min(1rem, max(16px, min(100vw / var(--rems-across), 100dvh / var(--rems-down))));
}

/* Under the picture, the panel has all the width, and its 24 rems are 46% of the height. */
@media (max-aspect-ratio: 1) and (height > 480px) {
  :root { --rems-across: 23; --rems-down: 52 }
}

/* The packed layout fits 360 by 640 and 640 by 360, which are 40 and 22.5 of the usual rems down. */
@media (max-width: 600px), (max-height: 520px), (max-aspect-ratio: 1) and (max-height: 900px) {
  :root { --rems-down: 40 }
  @media (aspect-ratio > 1) { :root { --rems-down: 22.5 } }
}

/* 2. A panel that's short of room puts its firings or its gauges side by side, in tiles with smaller
   words. If it's only larger text that has left it short, no word may get smaller than it was. So
   briefing.css and gauges.css keep their words to --least-text, and their tiles to --least-tile.

   Each query asks whether there might have been room at 16 pixels. It takes the height at which the
   tiles appear, and allows for what has grown since: so many rems, by `1rem - 16px` each. A query
   can't read a variable, so its numbers have to be written in it. */

:root { --least-text: 0px; --least-tile: 0px }

/* The firings become tiles below 22 rems, and the 10 is the 9.9 rounded up. */
@container (height >= calc(22 * 16px - 10 * (1rem - 16px))) {
  .details :is(.lead, h2, fieldset) {
    --least-text: 16px;
    /* "Overslept" is 4.3 ems wide, and its tile has a little padding. */
    --least-tile: calc(4.6 * var(--least-text));
  }
}

/* The gauges become tiles below 0.6em, as gauges.css explains. For seven pots that's 17.6 rems, which
   grow too. The two 18s are that and the 17.3, rounded up. */
@container (height >= calc(0.6em - (18 + 18) * (1rem - 16px))) and (width >= 20rem) {
  .wares {
    --least-text: 14px;
    /* "cracked" is 3.5 ems wide. */
    --least-tile: calc(3.6 * var(--least-text));
  }
}
