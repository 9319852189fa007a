# The Dinner Table Border

This is a game for one or two players, in a web page. Two branches of a family, Town and Country, are
settling who gets which dishes, and take turns flicking bottle caps among the plates. Every spot on the
cloth belongs to the nearest cap, so the border moves as the caps slide. A dish scores only while it's
joined to its family's seat, so one deep shot can cut off half the dinner. The last cap brings out a treaty.

## Running it

The page is HTML and SVG with no server. It's written in Stet, and needs Node 22.15 or later to build.

    stet run --watch    # serves it at http://127.0.0.1:8080
    stet test --scripts # runs the tests, some of which need Chromium
    stet prove          # proves the claims
    stet release        # writes the site to site/dist

## A first turn

On a first visit you play Town, with the red caps, against Uncle Norbert. Each table is laid at random,
but the turkey is always in the middle, so this works on any of them:

1. Look at the turkey's line on the menu card. It says "Neutral", since it's exactly on the border.
2. Leave Aim at "straight", set Power to 5%, and press Flick.
3. Your cap slides 120 mm, and pushes the border past the turkey. The news begins "Town takes the
   turkey", and the menu card gives it to Town. Uncle Norbert then takes his turn.

You can also drag back anywhere on the table and let go, or swipe forward. Point at a dish, or tap it,
to see its way home, and press your plaque to give your name. *New dinner* offers an easier relative, a
harder one or a second player, and a match of two dinners (*A weekend*) or four (*The holidays*).

## The rules

The numbered rules must always hold. The lines under them say how the rest of the game goes.

### Territory and scores

The first three rules are from [the brief](SPEC.md).

1. **Territory is worked out afresh from the caps still on the table, and an exact tie is neutral.**
2. **A dish that's cut off from its owner's seat scores nothing.**
3. **The treaty lists every dish exactly once, as won, stranded or neutral.**

- A dish goes by the center of its plate, and is usually worth 1, 2, 3 or 5 points. The higher score
  wins the dinner. A stranded dish has a cross beside its number, on its flag and the menu card.
- A seat is one spot, the gold coaster. If it's taken or tied, all of that family's dishes are stranded.
- Any gap joins two pieces of territory, however thin, even under a plate. A tied point doesn't.
- The table is 2000 by 1200 mm, and is laid at random, but is the same from both seats. A cap's place
  is rounded to the millimeter, and from there on the rules use only exact numbers.

### Turns

- A dinner starts with a cap on each seat, and the families take turns to flick six more each.
- The waiting cap holds nothing until it's flicked. If others are in its way, it moves aside, trying
  its family's right first, or failing that, a row back.
- A drag aims to a tenth of a degree, and the Aim slider to a half. The aiming dots run half as far as
  the cap would go if it hit nothing, so a cap that hits something may stop where they end.
- A cap keeps its family, stays put unless it's hit, and leaves the table only when its center goes
  over the edge. One that stops in a squeeze is nudged to the nearest place clear of caps and plates.
- While caps slide, the scores, flags, stripes, routes and menu card follow the border that's drawn.
  The news then names the dishes that changed hands, in the menu card's order.
- The next turn begins once the caps have stopped, and at least 0.6 s after the flick, so a double
  click takes one turn.

### Presses

4. **A tap, a pinch or a scroll never spends a cap.**

- The mouse flicks from anywhere on or round the table. A finger flicks if it lands on the table, a
  dish, a diner or a chair, wherever it lifts, and on the floor it scrolls the page. A pen counts as a
  finger.
- No drag of 40 mm or less flicks. A finger that stays that close to where it landed, or within 10 px,
  is a tap. On a small table, its pull is 1% from just over 10 px to 12, and by 24 px it's as strong
  as a mouse's.
- A second finger anywhere on the page calls off a drag, and nothing flicks until both have lifted. A
  pinch zooms, on the table too. Escape also calls off a drag, and so does turning the screen.
- A tap on a dish, on the table or the menu card, shows its way home at any time. That stays until
  a tap on another dish, the cloth or the floor, the next flick or a new game. A finger that only
  scrolls marks nothing, and the mouse and the keyboard show a dish only while they point at it.

### Matches

5. **A dish is worth its usual points, plus one for each dinner in a row, just before this one in the
   match, that left it stranded or neutral.** Only a won dish scores.
6. **A family's total is the sum of its scores in this match's signed treaties, each counted exactly
   once.** A dinner joins the totals when its last cap stops.

- *New dinner* offers one, two or four dinners against any opponent, and starts from the current
  choices. A first visit, or a save from before matches, is one dinner, with no standings or leftovers.
- Town opens whatever *New dinner* starts, and the families take turns to open a match's dinners. The
  second dinner is on the first one's table, and the third and fourth share a fresh one.
- The whole page, and the computer, go by this dinner's worths. From the start of the dinner, a leftover
  has a gold arrow on its flag and the menu card, and the treaty notes its worth. Nothing carries into
  another match.
- The page shows which dinner this is and both totals, apart from the live scores. Each treaty has a
  row for each finished dinner, and the totals.
- The higher total takes the match, and equal totals leave honors even. The last treaty and the page
  announce that apart from the dinner's own result.
- *Next dinner* leads on until the last dinner, and then Rematch starts afresh on a new table, with the
  same length and opponent. The family that didn't open the last match opens, since the last cap is
  an advantage.

### Treaties

7. **A signed treaty never changes.**

- The treaty comes out by itself once the last cap has stopped, or by *Read the treaty*. Its buttons
  stay in view while its text and map scroll. *See the table* or Escape puts it away, and so does a
  press outside, after the 0.6 s that it takes to unroll.
- From the second dinner on, *Earlier treaties* lets a player reread and copy any of this match's. That
  changes nothing in play, offers neither *Next dinner* nor Rematch, and doesn't count as showing the
  current treaty. One that's being reread goes away by itself only if another tab replaces the match.
- Play goes on, the computer's too, while a treaty is reread or a name is asked for. If the dinner
  ends meanwhile, its treaty waits.
- On an upright phone, putting any treaty away after the dinner scrolls to the top, or as near it as
  leaves both buttons wholly in view, clear of the cloth. The table shrinks a little to make room. That
  holds with text of up to 24 px, where *Read the treaty* may wrap. The totals never push the table off
  a phone's screen.

### Clearing the table

8. **Only Rematch, *Next dinner* and *New dinner* replace a game.** Neither of the first two is offered
   until that tab has shown the game's treaty, and that starts over after a reload.
9. **A double click, a double tap or a repeated Enter on Flick or *Read the treaty* never clears a
   game.** Nor does repeating the press that opened *New dinner*, at any pace.

- Rematch and *Next dinner* stand to the left of wherever Flick and *Read the treaty* were.
- *New dinner* opens with the focus on the current opponent, so a player at the keyboard has to move to
  *Lay the table*. It warns of an unfinished match, even before its first flick or between dinners, and
  of a single dinner from its first flick until its last cap stops.

### Names

10. **Giving a name spends no cap, and changes no verdict or score.**
11. **A name is only ever shown as the plain text that was typed.**

- Pressing a plaque, by mouse, touch or keyboard, asks for its player's name at any time. Enter keeps
  it, and Escape, Cancel or a press outside leaves it as it was. The computer's relatives can't be
  renamed. A plaque that can be pressed has a pencil, and with two players and no name it says "Add
  your name".
- Blanks are dropped from both ends, and the inside is kept as typed, with emoji whole. The blanks are
  Unicode's white space, the zero-width spaces (U+200B and U+FEFF), the word joiner (U+2060), and the
  direction marks (U+061C, U+200E, U+200F, U+202A to U+202E, and U+2066 to U+2069).
- An empty name removes the one that's there, and one of more than 16 characters is refused, with the
  reason. A letter with its accents, a flag or an emoji counts once. Both players may have the same name.
- The plaque shows a name at once, and may shorten it. With two players, the prompt uses it too.
- A treaty is signed with the names as they are when its last cap is flicked. A named player, or the
  computer's relative, signs as "Ann, for Town", and has a "Signed:" line at the end of the copied text,
  Town's first. A family with no name signs as Town or Country, as both do on a treaty from before there
  were names. Everything else says Town and Country.
- Names last through dinners and matches. While the computer plays Country, that player's name is kept.

### Saving, and other tabs

12. **No tab can undo a flick that has been saved.** A browser has no lock on its storage, so if two
    tabs flick within a few milliseconds of each other, one flick stands, and both end up showing it.

- The whole match and its opponent are saved in the browser as each cap is flicked, so a reload can't
  take back a shot. Names are saved apart from the match. Opening the page saves nothing, so until the
  very first flick or new dinner, each tab has a table of its own.
- Every tab of one browser follows what's saved, and jumps to where the caps stop. A hidden tab catches
  up before anyone can flick in it. A drag, a slide, the computer's aiming or news that belonged to the
  earlier position is dropped, and spends no cap.
- A flick, Rematch or *Next dinner* in a tab that turns out to be behind only brings it up to date. So
  *Next dinner* moves on by one dinner, however many tabs press it.
- The computer takes each turn once, in whichever tab is ready first. Its luck comes from the position,
  so it makes the same flick in any of them.
- If the browser has no room to save a match or a name, the page says so, and that tab goes on with it
  unsaved, until another tab does save one.
- A saved match gives way to a fresh dinner if it has more turns or dinners than it can, more caps than
  were flicked, or an earlier dinner that's unfinished.

## Limits

The owner has chosen to leave these as they are:

- One finger on the table flicks even while the page is zoomed in, so it takes two to move about there.
- On a phone, an earlier treaty's *See the table* can lie over Rematch, so a slow second tap starts one.
- The notice that it couldn't save can cover the buttons until it's dismissed.
- The Sound button is reported to be hard to see in a light high-contrast theme.
- A name that's given after the last flick isn't on that treaty.
- Invisible characters that the rule on blanks doesn't list can still make an invisible name.
- A name that's already saved stays as it is until it's given again, even if it has blanks at its ends.

Stet's pages are experimental. This one has been tried only in Chromium, and with touch and pens only
as Chromium emulates them.

The pages from before matches and from before names have been tried by hand, built with today's Stet,
and no test covers them. A tab that was still running one after today's page had opened said that it
couldn't save, and played on unsaved. When one was served again in place of today's page, its first
save dropped the treaties' signatures, and the older one's also turned the match into a single dinner.

## What's proved

The proofs are about the game's rules. It's only tested that the page asks them the right questions,
and shows and saves their answers. No proof says anything of a call that panics or never ends.

**The verdicts** are proved for any number of caps, anywhere on the table.

- A family holds a spot exactly when it has a cap that's nearer than all of the other family's.
  Otherwise the spot is neutral.
- A family wins a dish that it holds if there's a route to it from their seat that never leaves their
  territory. If there's none, the dish is stranded. A route is a chain of straight lines, and along
  each line one of the family's caps is nearer than any rival's.
- A family that doesn't hold its seat wins nothing, and one with the only caps on the table wins everything.
- A score is the sum of the points of that family's won dishes, and the winner has the higher score.
- The treaty lists each dish exactly once, under its verdict.
- A dish has a way home to show exactly when it's won. The land round a cap is marked as cut off
  exactly when a dish there would be stranded.

**A dinner** is proved for any flicks.

- It starts with one cap on each seat. The families flick in turns, six caps each, and a flick after
  the last changes nothing.
- A turn adds the flicked cap, and takes away only caps whose centers went over the edge. No cap
  changes family, and one that wasn't hit is exactly where it was.
- The waiting cap always has a place, and overlaps no cap on the table.
- No two caps overlap at the start, and if none do before a flick, none do after it. That's so
  because every cap that moved is checked as it stops, and nudged if need be.

**A match** is proved for any dinners.

- A dish is worth what rule 5 says, and being a leftover never changes its verdict.
- The standings count each dinner exactly once, from when its last cap is flicked, by the same treaty
  that's signed and reread. A family's total is the sum of its scores there, and the leader has the
  higher total.
- A flick changes no finished dinner, and going on to the next dinner leaves the standings as they were.
- Town opens a new match. The next dinner starts only once this one is over, and if there's one left.
  It's a fresh game that the other family opens, on the same table unless it's the third.
- A rematch has the same length and no earlier dinners, and is opened by the family that didn't open
  the last match.

**Names** are proved for any text, with Stet's Unicode library deciding what counts as one character.

- A name is refused exactly when it has more than 16 characters once it's trimmed, and then nothing
  changes. Otherwise it's kept as trimmed, or removed if that's empty. The other player's is never touched.
- When the computer plays, its relative signs for Country, and Town's player still signs for Town.
- A treaty is signed as its last cap is flicked. No later flick, next dinner or rereading changes its
  signatures, and who signs it changes no verdict, score or total.
- The box that asks for a name never calls the code that flicks, acts out a slide, replaces the match
  or saves it. This is the one proof about the page itself.

## What's only tested

- Tests cover how caps slide, which get hit, that one over the edge falls, and that every slide stops.
  They check that a match passes each flick on to its dinner, as one turn.
- They check that there's room to nudge a cap into, and that none rests or waits in a plate. A nudge is
  too small to see, except in a jam that's set up by hand. With no room anywhere, a flick would panic.
- They check that each table is fair and uncrowded, and that a flick does the same from either seat, to
  within 2 mm.
- They check that the older relatives usually beat the younger, and that the computer plays for leftovers.
- They try every character in Unicode, to see that trimming drops just the listed blanks.
- They read back the cloth, flags, scores, menu card, routes, news, names, standings and treaties, and
  follow some slides frame by frame. They check that the page fits a phone, and that large text leaves
  the buttons in view after a treaty.
- Rules 4, 8, 9, 11 and 12 are only tested, as is all else about presses, keys, buttons, saving and
  tabs. Touches are drawn at random on three sizes of screen, and three tabs take random steps. Flicks
  at the same instant are tested by writing the second save by hand.
- Tests open a save in each of the four forms that the page has ever written.
- They listen for a flick's sound, which plays exactly if sound is on, and for the two falling notes
  when a family is cut off. The other sounds are neither proved nor tested.

A saved match is checked each time that it's read, for its turns, caps, dishes and dinners. It isn't
checked for overlapping caps, which old saves may have, for where its plates stand, or for who opened
each dinner and on which table. Saved names aren't checked for their length.

## The code

| In site/src | What it has |
|-|-|
| rules/ | The game, with no vars or views. Read cloth, crossing, territory, survey and treaty, in that order, for the verdicts. Then read slide, room, tee and game for the turns, and leftovers, series and standings for a match. |
| play, motion, opponent, players | The match that's being played, the slide that's being acted out, the computer's turn, and the names. |
| save_format, tabs | The form that a match is saved in, and how a tab follows what the others save. |
| presses, gesture | Whether a press flicks, taps or scrolls, and what flick a drag makes. |
| aiming, pointing | The sliders' aim, and the dish whose way home is shown. |
| ending/ | When a treaty is out (reading), when Rematch is offered (way_on), and the treaty's wording, parchment and ledger. |
| picture/ | The SVG drawings. |
| The rest | The page (app), the views round the table, the window's shape, the news and the sounds. |

Tests are in the .tests files beside the code, and share helpers.tests. The script test/phone.mjs covers
zooming, pens and large text, which those can't reach.

The page uses Stet's look, icons, dialogs and menus, and extra/data_table for the standings. It leaves
these parts:

- extra/data_table for the menu card and the treaty's articles, which are short lists and not tables.
- widgets/tabs for the earlier treaties, since each is read alone, as it was signed.
- widgets/toasts, since the news has to stay until the next flick, and mustn't cover the table.
- widgets/tooltips, since pointing at a dish draws on the cloth itself.
- widgets/shortcuts, since the only key of the page's own is Escape.
