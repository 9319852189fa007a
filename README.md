# The Dinner Table Border

Two branches of a family, Town and Country, are settling who gets which dishes. They take turns
flicking bottle caps among the plates. Every spot on the cloth belongs to the nearest cap, so the
border moves as the caps slide, and one deep shot can cut off half the dinner. The last cap brings
out a treaty.

**To play,** drag back anywhere on the table and let go. A swipe forward works too, and so do the
two sliders, for a keyboard. Point at a dish to see its way home. You start against Uncle Norbert,
and *New dinner* offers an easier relative, a harder one, or a second player on the same screen.

It's a page of HTML and SVG with no server, written in Stet. Stet's pages are experimental, and this
one has been tried only in Chromium. It needs Node 22.15 or later to build.

    stet run --watch    # serves it at http://127.0.0.1:8080
    stet test           # some of the tests need Chromium
    stet prove
    stet release        # writes the site to site/dist

## Questions for the owner

The brief doesn't settle these.

1. **Should a second tab be able to replace the saved game?** There's one save, and any tab's flick,
   rematch or new dinner replaces it without warning. The computer's flick counts, so just looking at
   an old tab can lose the game from one that has since been closed. A second tab also lets someone
   take back a shot. Instead, every tab could follow the one game, or each could have its own save.
2. **Should Rematch wait until the treaty has been seen?** It appears as the last cap stops, 1.5 s
   before the treaty, and on a phone it's partly where Flick was. A stray tap then clears the result
   for good.
3. **Should the aiming dots stop halfway along the real slide?** The house rules say that they show
   the first half. They show half of what the cap would travel if it hit nothing, so for about one in
   eleven flicks that lose no cap, they go all the way to where it stops.
4. **Should the Aim slider be as fine as a drag?** A drag aims to a tenth of a degree, and a keyboard
   to half of one, which is 15 mm at the far seat. A finer step would take five times the key presses.
5. **Should a tap on a dish show its way home?** By touch, only the menu card does, and on a phone
   that's below the table, so the route can be off the screen.

## The rules

From [the brief](SPEC.md):

1. Territory is worked out afresh from the caps that are still on the table, and an exact tie is neutral.
2. A dish that's cut off from its owner's seat scores nothing.
3. The treaty lists every dish exactly once, as won, stranded or neutral.

Where the brief is silent, the page decides:

- A dish goes by the center of its plate, and is worth 1, 2, 3 or 5 points. The higher total wins.
- A seat is one spot, the gold coaster. It can be taken or tied like any other, and then all of that
  family's dishes are stranded.
- Any gap joins two pieces of territory, however thin, even under a plate. A tied point doesn't.
- Each family starts with a cap on its seat, and flicks six more. The cap that's waiting holds
  nothing until it's flicked. If others are in its way, it moves aside, trying its family's right
  first, or failing that, a row back.
- The next turn begins once the caps have stopped, and at least 0.6 s after the flick, so a double
  click takes one turn.
- A cap leaves the table only by falling, which it does once its center is over the edge. It keeps
  its family, and stays put unless it's hit.
- Caps come to rest clear of each other and of the plates. One that stops in a squeeze is nudged to
  the nearest place with room.
- While caps slide, the scores, flags, stripes, routes and menu card follow the border that's drawn.
- A cap's place is rounded to the millimeter, on a table of 2000 by 1200. From there on, the rules
  use only whole numbers and exact fractions.
- Each table is laid at random, but is the same from both seats. Town opens a new dinner, and a
  rematch swaps who opens, since the last cap is an advantage.
- The game is saved in the browser as each cap is flicked, so a reload can't take back a shot. If the
  browser has no room for it, the page says so, and play goes on unsaved.
- Two tabs play separate games, and the one that's saved has the latest flick, rematch or new dinner.
- A saved game that has more turns than a game can, or more caps than were flicked, gives way to a
  fresh one.

## What's proved

No proof says anything of a call that panics or never ends.

**The verdicts,** for any number of caps, anywhere on the table:

- A family holds a spot exactly when it has a cap that's nearer than all of the other family's.
  Otherwise the spot is neutral.
- A dish is won only if its holder has a route to it from their seat, and it's stranded only if they
  have none. A route is a chain of straight legs, and each leg has both ends nearer to one of the
  family's caps than to any rival's. The whole leg is then in their territory, which is proved too.
- A family that doesn't hold its seat wins nothing. A family whose caps are the only ones on the
  table wins everything.
- A score is the sum of the points of that family's won dishes, and the winner has the higher score.
- The treaty's articles, as they're handed to the page, name each dish exactly once, under its verdict.
- A dish has a route to draw exactly when it's won. A cap's land is marked for stripes exactly when
  its spots are stranded, and otherwise they're won.

These stop at the answers that are handed to the views.

**The game,** for any flicks:

- It starts with one cap on each seat. The families flick in turns, six caps each, and a flick after
  the last changes nothing. A rematch is a fresh game that the other family opens.
- A turn adds the flicked cap, and takes away only caps whose centers went over the edge. No cap
  changes family, and one that wasn't hit is exactly where it was. The proof takes the slide's word
  for which caps were hit, and doesn't say where a moving cap goes.
- The waiting cap always has a place, and overlaps no cap on the table.
- No two caps overlap at the start, and if none do before a flick, none do after it. That's so
  because every cap that moved is checked as it stops, and nudged if need be. That there's room to
  nudge it into is only tested.

## What's checked as it runs

- A saved game is checked as it's read: its turns, its count of caps, their being on the table, and
  its list of dishes. It isn't checked for overlaps, which games from earlier versions may have, or
  for where its plates stand.
- A flick would panic, and the turn not be taken, if a cap had no room to rest anywhere.

## What's only tested

- How caps slide and bounce, that a hit is a real touch, that a cap over the edge does fall, and
  that every slide stops.
- That no cap, resting or waiting, is in a plate, and that a nudge is too small to see. In a jam
  that's set up by hand, tighter than play packs caps, it can be a hop.
- That the cloth is painted as the rules say, and that the flags, scores, menu card, routes, news and
  treaty on the page show the right things. Some slides are read back frame by frame.
- That the Rematch buttons start a rematch, and that Town opens a new dinner.
- That each table is fair and uncrowded, and that a flick does the same from either seat, to within
  2 mm of rounding.
- That the older relatives usually beat the younger, and that the page plays the one you invited.
- Dragging, touch, the keyboard, double clicks, saving, two tabs at once and small screens.
- That a flick makes a sound exactly if sound is on.

The other sounds, and how any of them sound, are neither proved nor tested.

## The code

| In site/src | |
|-|-|
| rules/ | The game, with no vars or views. Read cloth, crossing, territory, survey and treaty, in that order, for the verdicts. Then slide, room, tee and game, for the turns. |
| picture/ | The SVG drawings. |
| ending/ | The treaty's wording and its parchment. |
| play, aiming, opponent | The page's state: the game, a person's drag and the computer's turn. |
| The rest | The views round the table, the news and the sounds. |

The page uses Stet's look, icons and dialogs, and leaves these parts:

- extra/data_table, since the menu card and the treaty are short lists in a fixed order, with nothing
  to sort, filter or select.
- widgets/toasts, since the news has to stay until the next flick, and mustn't cover the table.
- widgets/tooltips, since pointing at a dish draws on the cloth itself.
- widgets/shortcuts, since the only key of the page's own is Escape.
