# The Dinner Table Border

Two branches of a family, Town and Country, are settling who gets which dishes. They take turns
flicking bottle caps among the plates. Every spot on the cloth belongs to the nearest cap, so the
border moves as the caps slide, and one deep shot can cut off half the dinner. The last cap brings
out a treaty.

**To play,** drag back anywhere on the table and let go. A swipe forward works too, and so do the
two sliders, for a keyboard. Point at a dish, or tap it, to see its way home. On a phone, pinch to
look closer, and swipe on the floor to scroll. You start against Uncle Norbert, and *New dinner* offers
an easier relative, a harder one, or a second player on the same screen.

**For a match,** choose *A weekend* (two dinners) or *The holidays* (four) under *New dinner*. Each
table is played twice, so each family has the last cap on it once, and the higher total takes the
match. A dish that nobody wins comes back as a leftover, worth a point more.

**To sign with your own name,** press your family's plaque.

It's a page of HTML and SVG with no server, written in Stet. Stet's pages are experimental, and this
one has been tried only in Chromium. It needs Node 22.15 or later to build.

    stet run --watch    # serves it at http://127.0.0.1:8080
    stet test --scripts # some of the tests need Chromium
    stet prove
    stet release        # writes the site to site/dist

## The rules

From [the brief](SPEC.md):

1. Territory is worked out afresh from the caps that are still on the table, and an exact tie is neutral.
2. A dish that's cut off from its owner's seat scores nothing.
3. The treaty lists every dish exactly once, as won, stranded or neutral.

From the owner, since then:

4. No tab can undo a flick that has been saved, and only Rematch and *New dinner* replace a game or a
   match. The one limit is that a browser has no lock on its storage. So if two tabs flick within a
   few milliseconds of each other, one flick stands, and both end up showing it.
5. Rematch never clears a game whose treaty that tab hasn't shown. It's offered only once the treaty
   has come out there, by itself or by *Read the treaty*, and that starts over after a reload. A
   double click, a double tap or a repeated Enter on Flick or *Read the treaty* never starts one.
6. Every tab of one browser follows the one saved game and its opponent, and jumps to where the caps
   stop. A hidden tab catches up before anyone can flick in it. A drag, a slide, the computer's aiming
   or news that belonged to the earlier position is dropped, and spends no cap. The computer takes
   each turn once, in whichever tab is ready first.
7. The aiming dots run half as far as the cap would go if it hit nothing, so that their length shows
   the power. A cap that hits something may stop where they end.
8. The Aim slider moves by half a degree, and a drag aims to a tenth.
9. A tap on a dish shows its way home, on either player's turn and after the game. That stays until a
   tap elsewhere on the table, the next flick or a new game. A drag that starts on a dish still flicks.
   A tap on the menu card lasts in just the same way, and a finger that only scrolls marks nothing.
10. The treaty's buttons stay in view while its text and map scroll.

And for matches:

11. *New dinner* asks how long, with any opponent, and offers the current length first. One dinner has
    no standings or leftovers, and is what a first visit or a save from before matches opens as.
12. Town opens a new match, and the families take turns to open its dinners. The second dinner is on
    the first one's table, the third on a fresh one, and the fourth on the third's. Each starts with
    just the seats' caps, and six each to flick.
13. A dish is worth its usual points, plus one for each dinner in a row, just before this one in the
    match, that left it stranded or neutral. Only a won dish scores. The flags, menu card, scores,
    stranded points, treaty and computer all use this dinner's worths. The flags and menu card mark a
    leftover, and the treaty notes its worth. Plates keep their size. Nothing carries into another match.
14. A family's total is the sum of its scores in this match's signed treaties, each counted exactly
    once. A dinner joins the totals when its last cap stops, and no sooner. The page shows which dinner
    this is and both totals, apart from the live scores, and without pushing the table off a phone.
15. Each treaty has the standings: a row for each finished dinner, and the totals. Until the match
    ends, *Next dinner* takes Rematch's place, under all of Rematch's rules. *New dinner* warns before
    it clears an unfinished match, even between dinners.
16. The higher total takes the match, and equal totals leave honors even. The last treaty and the page
    announce that apart from the dinner's own result. Rematch starts a match of the same length and
    opponent on a fresh table, opened by the family that didn't open the last match.
17. A signed treaty never changes, and any earlier one of this match can be reread, and copied, at any
    time. That changes nothing in play, offers neither *Next dinner* nor Rematch, and doesn't count as
    having shown the current treaty.
18. The whole match is saved, and every tab follows it. *Next dinner* moves on by one dinner, however
    many tabs press it.
19. On an upright phone, *See the table* leaves *Next dinner* or Rematch, and *Read the treaty*, wholly
    in view, and they hide none of the cloth. That holds wherever the page was scrolled, and with text
    of up to 24 px. The page may scroll to show them.

And for names:

20. Pressing a family's plaque, by mouse, touch or keyboard, asks for its player's name, at any time.
    Enter keeps it, and Escape or Cancel leaves it as it was. The computer's relatives can't be renamed.
21. Blanks at either end are dropped, in any mixture. Those are Unicode's white space, the zero-width
    spaces (U+200B and U+FEFF), the word joiner (U+2060), and the direction marks (U+061C, U+200E,
    U+200F, U+202A to U+202E, and U+2066 to U+2069). Emoji stay whole, and the inside of a name is kept
    as typed. An empty name removes it, and one of more than 16 characters is refused, with the reason.
    Both players may have the same name.
22. The plaque shows the name at once, and may shorten it. With two players, the prompt uses it too.
23. A named player, or the computer's relative, signs the treaty as "Ann, for Town", and its copied text
    ends with a "Signed:" line for each, Town's first. A family with no name signs as Town or Country,
    and has no such line. Everything else says Town and Country.
24. Names last through reloads, dinners and matches, and every tab shows them. While the computer plays
    Country, that player's name is kept for next time.
25. Giving a name spends no cap, and changes no verdict or score.
26. A name is only ever shown as the plain text that was typed.

And against slips:

27. A tap, a pinch or a scroll never spends a cap. The mouse still flicks from anywhere round the table.
28. A second finger calls off a drag, and nothing flicks until both have lifted. A pinch on the table
    zooms, as it does on the rest of the page.
29. A finger or pen that stays within 10 px of where it landed is a tap, however small the table is
    drawn. A flick of 1% is still possible by finger.
30. A finger that lands on the floor, clear of the table and the two diners, scrolls the page and never
    flicks. One that lands on the table or a diner flicks, wherever it lifts.
31. Repeating the press that opened *New dinner* never clears a game, at any pace. From the keyboard, a
    player has to move to *Lay the table* and press it.

Where neither says, the page decides:

- A dish goes by the center of its plate, and is usually worth 1, 2, 3 or 5 points. The higher score
  wins the dinner.
- A seat is one spot, the gold coaster. It can be taken or tied like any other, and then all of that
  family's dishes are stranded.
- Any gap joins two pieces of territory, however thin, even under a plate. A tied point doesn't.
- Each family starts with a cap on its seat, and flicks six more. The cap that's waiting holds
  nothing until it's flicked. If others are in its way, it moves aside, trying its family's right
  first, or failing that, a row back.
- The next turn begins once the caps have stopped, and at least 0.6 s after the flick, so a double
  click takes one turn.
- A cap leaves the table only by falling, which it does once its center is over the edge. It keeps
  its family, and stays put unless it's hit.
- Caps come to rest clear of each other and of the plates. One that stops in a squeeze is nudged to
  the nearest place with room.
- A stranded dish's number has a cross beside it, on its flag and the menu card.
- A finger or a pen also taps if it stays within 40 of the table's millimeters, since no shorter drag
  flicks. A mouse only points. On a small table, a finger's pull is 1% from just over 10 px to 12, and
  by 24 px it's as strong as a mouse's.
- A second finger counts wherever on the page it lands. A diner's chair is part of the diner. On the
  floor a pen is like a finger, and a tap there still clears the dish that's shown.
- One finger on the table flicks even while the page is zoomed in, so it takes two to move about there.
- While caps slide, the scores, flags, stripes, routes and menu card follow the border that's drawn.
- A cap's place is rounded to the millimeter, on a table of 2000 by 1200. From there on, the rules
  use only whole numbers and exact fractions.
- Each table is laid at random, but is the same from both seats. Town opens a new dinner, and a
  rematch swaps who opens, since the last cap is an advantage.
- Rematch stands to the left of wherever Flick and *Read the treaty* were, and a press outside the
  treaty doesn't put it away in the 0.6 s that it takes to unroll.
- The game is saved in the browser as each cap is flicked, so a reload can't take back a shot. If the
  browser has no room for it, the page says so, and play goes on unsaved in that tab, until another
  tab does save a game.
- Opening the page saves nothing, so until the very first flick or new dinner, each tab has a table
  of its own. A flick or a rematch in a tab that turns out to be behind only brings it up to date.
- The computer's luck comes from the position, so it makes the same flick in whichever tab it plays.
- A saved game that has more turns than a game can, or more caps than were flicked, gives way to a
  fresh one. So does a match with too many dinners, or an earlier one that's unfinished.
- A leftover has a gold arrow beside its number, and is marked from the start of the dinner that it's
  served at. The news names dishes in the menu card's order, whatever they're worth.
- *Earlier treaties* is beside the totals, from the second dinner on. Play goes on behind one that's
  being reread, the computer's too. If the dinner ends meanwhile, its treaty waits until that one is
  put away. It's put away by itself only if another tab replaces the match.
- *New dinner* warns of an unfinished match even before its first flick. It opens with the focus on the
  current opponent, so a repeated Space changes no choice.
- A tab that's still running the page from before matches sees only the dinner on the table, and
  would save that as a single dinner. One from before names keeps the players' names, but its next save
  drops them from the treaties that are already signed. Reloading the tab first avoids both.
- A treaty is signed with the names as they are when its last cap is flicked. By rule 17, a name that's
  given, changed or removed after that shows only on later treaties. One that was signed before there
  were names stays signed by Town and Country, even against the computer.
- A character is one that a person sees, so a letter with its accents, a flag or an emoji counts once.
- Play goes on while a name is asked for, the computer's too. If the dinner ends meanwhile, its treaty
  waits. A press outside the question is the same as Cancel.
- A plaque that can be pressed has a pencil. With two players and no name, it says "Add your name".
- Names are saved apart from the match. If the browser has no room, the page says so, and the name
  stays in that tab until another tab does save one.
- On an upright screen, the table shrinks a little once its treaty has come out, to make room for the
  buttons. Once the dinner is over, putting any treaty away, by Escape or a press outside too, scrolls
  to the top, or as near it as leaves them in view. With large text, *Read the treaty* wraps.

## Limits

The owner has chosen to leave these as they are:

- A name that's given after the last flick isn't on that treaty.
- On a phone, an earlier treaty's *See the table* can lie over Rematch, so a slow second tap starts one.
- The notice that it couldn't save can cover the buttons until it's dismissed.
- Sound is reported to be hard to see in a light high-contrast theme.

## What's proved

The proofs are about the rules. That the page asks the rules the right questions, and shows and saves
their answers, is only tested. No proof says anything of a call that panics or never ends.

**The verdicts,** for any number of caps, anywhere on the table:

- A family holds a spot exactly when it has a cap that's nearer than all of the other family's.
  Otherwise the spot is neutral.
- A family wins a dish that it holds if there's a route to it from their seat that never leaves their
  territory. If there's none, the dish is stranded. A route is a chain of straight lines, and along
  each line one of the family's caps is nearer than any rival's.
- A family that doesn't hold its seat wins nothing. A family whose caps are the only ones on the
  table wins everything.
- A score is the sum of the points of that family's won dishes, and the winner has the higher score.
- The treaty lists each dish exactly once, under its verdict.
- A dish has a way home to show exactly when it's won. The land round a cap is marked as cut off
  exactly when a dish there would be stranded.

**A dinner,** for any flicks:

- It starts with one cap on each seat. The families flick in turns, six caps each, and a flick after
  the last changes nothing.
- A turn adds the flicked cap, and takes away only caps whose centers went over the edge. No cap
  changes family, and one that wasn't hit is exactly where it was. Which caps get hit, and where a
  moving cap goes, are only tested.
- The waiting cap always has a place, and overlaps no cap on the table.
- No two caps overlap at the start, and if none do before a flick, none do after it. That's so
  because every cap that moved is checked as it stops, and nudged if need be. That there's room to
  nudge it into is only tested.

**A match,** for any dinners:

- A dish is worth its usual points, plus one for each dinner in a row, just before this one, that
  left it unwon. Being a leftover never changes its verdict.
- The standings count each dinner exactly once, from when its last cap is flicked, by the same treaty
  that's signed and reread. A family's total is the sum of its scores there, and the leader has the
  higher total.
- A flick changes no finished dinner, and going on to the next dinner leaves the standings as they were.
- Town opens a new match. The next dinner starts only once this one is over, and if there's one left.
  It's a fresh game that the other family opens, on the same table unless it's the third.
- A rematch has the same length and no earlier dinners, and is opened by the family that didn't open
  the last match.

Every flick reaches its dinner by way of the match, even at a single dinner. That it's passed on, and
takes just one turn, is only tested.

**Names,** for any text:

- A name is refused exactly when it has more than 16 characters, once its ends are trimmed,
  and then nothing changes. Otherwise it's kept as trimmed, or removed if that's empty. The other
  player's name is never touched. That trimming drops just rule 21's blanks is only tested, with every
  character in Unicode. Stet's Unicode library decides what counts as one character.
- When the computer plays, its relative signs for Country, and Town's player still signs for Town.
- A treaty is signed as its last cap is flicked. No later flick, next dinner or rereading changes its
  signatures.
- Who signs a treaty changes no verdict, score or total.
- The box that asks for a name never calls the code that flicks, replaces the match or saves it. This
  is the one proof about the page itself.

## What's checked as it runs

- A saved game is checked as it's read: its turns, its count of caps, their being on the table, and
  its list of dishes. It isn't checked for overlaps, which games from earlier versions may have, or
  for where its plates stand.
- So is each dinner of a saved match, with their number, and that the earlier ones are finished. Who
  opened them, and on which tables, isn't checked.
- Saved names aren't checked for their length, or trimmed. One that an earlier version kept with blanks
  at its ends has them until it's given again.
- A flick would panic, and the turn not be taken, if a cap had no room to rest anywhere.

## What's only tested

- How caps slide and bounce, that a hit is a real touch, that a cap over the edge does fall, and
  that every slide stops.
- That no cap, resting or waiting, is in a plate, and that a nudge is too small to see. In a jam
  that's set up by hand, tighter than play packs caps, it can be a hop.
- That the cloth is painted as the rules say, and that the flags, scores, menu card, routes, news and
  treaty on the page show the right things. Some slides are read back frame by frame.
- That the Rematch and *Next dinner* buttons do as they say, and that Town opens a new dinner.
- That the page shows a match's worths, standings, result and earlier treaties rightly, holds back the
  totals while the last cap slides, and saves the whole match. That the computer plays for leftovers.
- That the plaques, prompt, treaty and copied text show the right names, as plain text, and that names
  last through reloads and matches and reach every tab.
- That the widest names fit a phone, and that *See the table* leaves the buttons in view on one, from
  any scroll and with large text.
- That each table is fair and uncrowded, and that a flick does the same from either seat, to within
  2 mm of rounding.
- That the older relatives usually beat the younger, and that the page plays the one you invited.
- That every tab follows the saved game and none undoes a flick, with three tabs taking drawn steps.
  Flicks at the same instant are tested by writing the second save by hand.
- That two tabs pressing *Next dinner* move on by one dinner.
- That Rematch and *Next dinner* wait for the treaty, and are out of line with Flick and *Read the
  treaty* at eleven sizes of window.
- That no tap, pinch or scroll spends a cap, with drawn touches on three sizes of screen, and that a
  pinch zooms. Touch and pens are emulated in Chromium, and haven't been tried on a real phone.
- That no key in *New dinner* replaces the game but a press of *Lay the table*, which is never under a
  repeated click or tap.
- That on a phone the marked dish is the one last tapped, on the table or the menu card.
- Dragging, taps, the keyboard, double clicks, saving, the aiming dots and small screens.
- That a flick makes a sound exactly if sound is on.

The other sounds, and how any of them sound, are neither proved nor tested.

## The code

| In site/src | |
|-|-|
| rules/ | The game, with no vars or views. Read cloth, crossing, territory, survey and treaty, in that order, for the verdicts. Then slide, room, tee and game, for the turns, and leftovers, series and standings, for a match. Names has the rules for a name. |
| picture/ | The SVG drawings. |
| ending/ | The treaty's wording, its parchment and its table of standings. |
| play, players, aiming, pointing, opponent | The page's state: the match and its save, the names, a person's drag, the dish that's shown and the computer's turn. |
| gesture, fingers | What a drag means, and which touches are left to the browser. |
| The rest | The views round the table, the news and the sounds. |

The page uses Stet's look, icons, dialogs and menus, and extra/data_table for the standings. It leaves
these parts:

- extra/data_table for the menu card and the treaty's articles, which are short lists and not tables.
- widgets/tabs for the earlier treaties, since each is read alone, as it was signed.
- widgets/toasts, since the news has to stay until the next flick, and mustn't cover the table.
- widgets/tooltips, since pointing at a dish draws on the cloth itself.
- widgets/shortcuts, since the only key of the page's own is Escape.
