# Reviews

## 2027-01-09, of bab4473

Two bugs, both in what the page shows. None was found in the rules or the saves.

**What I tried,** all on the served page in Chromium:

- 142 random games, with 9,409 steps of building, taking back, choosing hosts, ending days, Undo, Redo
  and reloads. After each step I compared the cards, the diary and who's alone or waiting with a model
  written for this review. They never differed, and no step took much over 100 ms.
- Choosing hosts at six window sizes from 320 to 1280 wide, with the card at the top, middle and
  bottom. Held keys, keys behind a dialog, and a simulated finger and pen.
- Two tabs, full and blocked storage, an older save, and saves that were cut short, emptied or edited.

### Bugs

**1. The smoke is on the wrong home when the host lives just below a neighbor.**

- Input: with nothing saved, open Kiremt and choose Samuel, who lives at N3.
- Right answer: the smoke marks Samuel's home. SPEC.md says "Curls of smoke mark each day's host".
- What it did: the card says "Samuel hosts today", but all the smoke that can be seen is on Chaltu's
  house at N2. It rises from just above her name, so the map shows her as the host. Samuel's has none.
- With no choice made: in Kiremt, plant trees at F8 and I6. Bekele hosts, and Zehara's house has both
  the smoke and her red cup. In chapter 7, house Tigist at G4 and Dawit at G5, and press Next day.
  Dawit hosts, and the smoke is on Tigist's house. Reduced motion doesn't help.

**2. Redo by the keys says nothing while the mouse or the arrow keys are on the map,** even when it
clears a chapter.

- Input: in chapter 7, house Tigist at G4 and Dawit at H4. Start over, say yes, and Undo. Rest the
  mouse on J3, or go to a square by the arrow keys, and press Ctrl+Shift+Z.
- Right answer: the page says that the chapter starts over. README.md says "Redo repeats it without
  asking again, and says that it has".
- What it did: both homes went, and the caption read "Tigist would drink alone here. Needs a neighbor
  who can meet in the morning." The words about starting over came only once the mouse left the map.
  Undo still brings the homes back, until a reload.
- Likewise, README.md says that Redo tells the morning's news again, and who hosts. In Bega, End day
  or choose Dawit, Undo, and redo by the keys with the mouse on J3. The caption says only "Rough
  grass: 3 minutes to cross."

### For the owner to decide

1. **Should Watch in another tab be able to make a Start over final?** Win chapter 1, which starts
   Watch. In a second tab, start the chapter over, where the question promises "Undo can bring it
   back, but only until you reload". Look at the first tab until a day passes. Undo is now off in the
   second, and the neighborhood is gone, with no reload and no move. README.md allows this.
2. **May today's host have another turn ahead of someone who joins that day?** In Bega, in the ticket's
   case 5, Hana joins on day 6, and Tigist hosts for the third time before Hana has once. The tickets'
   cases expect it, but rule 3 and README.md's "A newcomer hosts before anyone in their circle has
   another turn" don't mention it. In a season, choosing the newcomer gets round it.
3. **Should a refused choice cover the names?** At 360 by 740, on day 6 of the ticket's case 5, scroll
   until Hana's button is at the bottom of the window, and tap it. "Choose Tesfaye first" then covers
   Tesfaye's button, and a tap there does nothing until you scroll.
4. **Should one break in a save cost every chapter?** With its last 30 characters cut off, a save lost
   both its games and its tick, though the first game's text was whole. The notice named both chapters.
