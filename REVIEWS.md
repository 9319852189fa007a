# Reviews

## 2027-01-09, at 2a4b9c3

One small bug. I found no wrong verdict or score, no lost game and no panic.

### What I tried

All of it was on the built page in Chromium, with touch emulated, except for the flicks.

- 3,000 random matches, many on a grid so that caps tie, against a model of my own. The page's
  verdicts, worths, scores and totals all agreed with it.
- 72,000 flicks through the rules, many into a crowd. Every slide stopped, and no cap needed a nudge
  or came to rest in a plate or another cap.
- The holidays against Great-Aunt Agatha, in two tabs, with reloads. A hidden tab, Back, storage
  that's full, freed or blocked, and a saved game with caps that overlap.
- Names with 16 and 17 characters, markup, emoji, Hebrew and odd spaces, by mouse, touch and keyboard,
  and from two tabs at once.
- Double clicks and taps, the treaty coming out over another dialog, and eleven sizes of window.
- A tab on the page from before names, built with today's Stet. It didn't drop the signatures, as
  README.md warns that it would. It said that it couldn't save, and played on unsaved.

### Bugs

**1. On a touch screen, a dish that's touched on the menu card stays shown through later flicks.**
It's minor, and changes no score.

- Input: on a phone of 390 by 664, with two players, scroll down and tap Peas on the menu card.
  Scroll back, and flick twice by dragging on bare cloth, clear of the plates.
- Right answer: the first flick clears the peas' ring and route. By rule 9, what a tap shows stays
  until a tap elsewhere on the table, the next flick or a new game.
- What it did: both were still on the cloth after both flicks.
- It needs no tap. A finger that only scrolled the page, starting on the card's Roast turkey, drew the
  turkey's ring. That outlasted two flicks and *New dinner*, and was on the fresh table.

### For the owner to decide

1. **A name that's given after the last flick never gets onto that treaty.** README.md chooses this,
   by rule 17, but the treaty is where a player will notice that a name is missing or misspelled.
   - "Anm" was corrected to "Ann" after *See the table*, and Bob gave his name. The plaques said Ann
     and Bob, but *Read the treaty* still had "Anm, for Town" and "Country".
   - Ann began to type while Uncle Norbert aimed the last cap. The treaty waited until she pressed
     Enter, and then came out signed "Town", with no "Signed" line for her.
2. **On an upright phone, an earlier treaty's *See the table* lies over the page's Rematch,** once a
   match is over. A double tap is safe, but a second tap just over half a second later started a
   rematch, at 390 by 664. That clears all of the match's treaties, with no question and no way back.
3. **Invisible characters count in a name,** though README.md says that a character is one that a
   person sees. They'd come only by pasting. "Grandma Winifred" between two direction marks (U+202D
   and U+202C) is refused as having 18. A lone zero-width space (U+200B) is kept, so the prompt reads
   " to flick", and the copied text "Signed: , for Country".

## 2027-01-09, a second look, at 373e5e4

Two small bugs, both in how the page looks. I found no wrong border or route, and no panic. What
matters more is the first two questions for the owner, where an ordinary slip loses a cap or a match.

### What I tried

I looked where the review above didn't. Except for the tables, it was all on the built page in
Chromium, with touch emulated and on no real phone.

- 1,200 random positions, most on a grid so that caps tie, against an exact model of my own. The
  painted land, the stripes, the border's ribbon and all 10,369 routes agreed with it.
- All 1,000,000 tables that the page can lay. Each is the same from both seats, with room between
  its plates.
- 1,600 random drags, presses, keys, resizes and reloads in two tabs, through three whole matches of
  the holidays. No flick was undone, no signature changed, and the tabs agreed at every check.
- Pinches, unsteady taps, drags that start on a dish or end outside the window, held and repeated
  keys, and a page that's scrolled as the dinner ends.
- Saves that are cut short, erased, or in an older or newer form. Names typed through an input method,
  or with odd characters.
- High contrast, large text, reduced motion, printing, and a processor six times slower.

### Bugs

**1. On a small upright phone, *See the table* can still leave the buttons off the screen.** It's minor.

- Input: at 375 by 553, flick your last cap of a weekend's first dinner against Uncle Norbert. While he
  aims, scroll to the foot of the menu card. When the treaty comes out, press *See the table*.
- Right answer: *Next dinner* and *Read the treaty* are wholly in view, by rule 19.
- What it did: it showed only the menu card, with both buttons and the table above the screen. At 360
  by 640 the top third of each button was cut off, and at 390 by 664 they just fit.
- Two other things get in rule 19's way. With the browser's text at 24 px, at 390 by 664, both buttons
  run off the bottom, and *Read the treaty* off the right too. And with the storage full, at 360 by 640,
  the notice that it couldn't save covers both until it's dismissed.

**2. In a light high-contrast theme, the Sound button can hardly be seen while sound is on.** It's minor.

- Input: open the page with forced colors and a light scheme, as Windows's contrast themes give.
- Right answer: Sound can be read, as *House rules* and *New dinner* beside it can.
- What it did: its icon and label were cream (#fbf3df) on white. Sound starts on, so that's what a
  first visit shows.

### For the owner to decide

1. **On a phone, trying to look closer spends a cap, for good.** README.md says that any drag on the
   table flicks, but the small plates are only 15 to 20 px across, so people will try each of these.
   - A sideways pinch on the table, at 390 by 664, didn't zoom. It flicked at 85° and 78%, and "Town
     loses 1 cap to the floor". The same pinch on the news, just above, zooms.
   - A tap on a dish, with a finger that rolls 7 px, flicked the cap 24 mm and ended the turn. That was
     in a match at 390 by 664, and 6 px did it at 375 by 553. Chromium itself counted both as taps.
   - A swipe up to reach the sliders flicked too, though it was on the dark floor, 56 px from the table.
2. **A repeated Enter on *New dinner* clears an unfinished match.** The first press opens the question,
   and the second lays the table. With 80 ms between them, three signed treaties and a fourth dinner
   were gone, and the page has no way back. Rule 15's warning was up for just those 80 ms. Rule 5 guards
   Rematch from this slip, but no rule guards *New dinner*. A double click or a held Enter is safe.
