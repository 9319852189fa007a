# Reviews

## 2027-01-09, at 2a4b9c3

One small bug. I found no wrong verdict or score, no lost game and no panic.

### What I tried

All of it was on the built page in Chromium, with touch emulated, except for the flicks.

- 3,000 random matches, many on a grid so that caps tie, against a model of my own. The page's
  verdicts, worths, scores and totals all agreed with it.
- 72,000 flicks through the rules, many into a crowd. Every slide stopped, and no cap needed a nudge
  or came to rest in a plate or another cap.
- The holidays against Great-Aunt Agatha, in two tabs, with reloads. A hidden tab, Back, storage
  that's full, freed or blocked, and a saved game with caps that overlap.
- Names with 16 and 17 characters, markup, emoji, Hebrew and odd spaces, by mouse, touch and keyboard,
  and from two tabs at once.
- Double clicks and taps, the treaty coming out over another dialog, and eleven sizes of window.
- A tab on the page from before names, built with today's Stet. It didn't drop the signatures, as
  README.md warns that it would. It said that it couldn't save, and played on unsaved.

### Bugs

**1. On a touch screen, a dish that's touched on the menu card stays shown through later flicks.**
It's minor, and changes no score.

- Input: on a phone of 390 by 664, with two players, scroll down and tap Peas on the menu card.
  Scroll back, and flick twice by dragging on bare cloth, clear of the plates.
- Right answer: the first flick clears the peas' ring and route. By rule 9, what a tap shows stays
  until a tap elsewhere on the table, the next flick or a new game.
- What it did: both were still on the cloth after both flicks.
- It needs no tap. A finger that only scrolled the page, starting on the card's Roast turkey, drew the
  turkey's ring. That outlasted two flicks and *New dinner*, and was on the fresh table.

### For the owner to decide

1. **A name that's given after the last flick never gets onto that treaty.** README.md chooses this,
   by rule 17, but the treaty is where a player will notice that a name is missing or misspelled.
   - "Anm" was corrected to "Ann" after *See the table*, and Bob gave his name. The plaques said Ann
     and Bob, but *Read the treaty* still had "Anm, for Town" and "Country".
   - Ann began to type while Uncle Norbert aimed the last cap. The treaty waited until she pressed
     Enter, and then came out signed "Town", with no "Signed" line for her.
2. **On an upright phone, an earlier treaty's *See the table* lies over the page's Rematch,** once a
   match is over. A double tap is safe, but a second tap just over half a second later started a
   rematch, at 390 by 664. That clears all of the match's treaties, with no question and no way back.
3. **Invisible characters count in a name,** though README.md says that a character is one that a
   person sees. They'd come only by pasting. "Grandma Winifred" between two direction marks (U+202D
   and U+202C) is refused as having 18. A lone zero-width space (U+200B) is kept, so the prompt reads
   " to flick", and the copied text "Signed: , for Country".
