# Reviews

## 2027-01-09, of bab4473

Two bugs, both in what the page shows. None was found in the rules or the saves.

**What I tried,** all on the served page in Chromium:

- 142 random games, with 9,409 steps of building, taking back, choosing hosts, ending days, Undo, Redo
  and reloads. After each step I compared the cards, the diary and who's alone or waiting with a model
  written for this review. They never differed, and no step took much over 100 ms.
- Choosing hosts at six window sizes from 320 to 1280 wide, with the card at the top, middle and
  bottom. Held keys, keys behind a dialog, and a simulated finger and pen.
- Two tabs, full and blocked storage, an older save, and saves that were cut short, emptied or edited.

### Bugs

**1. The smoke is on the wrong home when the host lives just below a neighbor.**

- Input: with nothing saved, open Kiremt and choose Samuel, who lives at N3.
- Right answer: the smoke marks Samuel's home. SPEC.md says "Curls of smoke mark each day's host".
- What it did: the card says "Samuel hosts today", but all the smoke that can be seen is on Chaltu's
  house at N2. It rises from just above her name, so the map shows her as the host. Samuel's has none.
- With no choice made: in Kiremt, plant trees at F8 and I6. Bekele hosts, and Zehara's house has both
  the smoke and her red cup. In chapter 7, house Tigist at G4 and Dawit at G5, and press Next day.
  Dawit hosts, and the smoke is on Tigist's house. Reduced motion doesn't help.

**2. Redo by the keys says nothing while the mouse or the arrow keys are on the map,** even when it
clears a chapter.

- Input: in chapter 7, house Tigist at G4 and Dawit at H4. Start over, say yes, and Undo. Rest the
  mouse on J3, or go to a square by the arrow keys, and press Ctrl+Shift+Z.
- Right answer: the page says that the chapter starts over. README.md says "Redo repeats it without
  asking again, and says that it has".
- What it did: both homes went, and the caption read "Tigist would drink alone here. Needs a neighbor
  who can meet in the morning." The words about starting over came only once the mouse left the map.
  Undo still brings the homes back, until a reload.
- Likewise, README.md says that Redo tells the morning's news again, and who hosts. In Bega, End day
  or choose Dawit, Undo, and redo by the keys with the mouse on J3. The caption says only "Rough
  grass: 3 minutes to cross."

### For the owner to decide

1. **Should Watch in another tab be able to make a Start over final?** Win chapter 1, which starts
   Watch. In a second tab, start the chapter over, where the question promises "Undo can bring it
   back, but only until you reload". Look at the first tab until a day passes. Undo is now off in the
   second, and the neighborhood is gone, with no reload and no move. README.md allows this.
2. **May today's host have another turn ahead of someone who joins that day?** In Bega, in the ticket's
   case 5, Hana joins on day 6, and Tigist hosts for the third time before Hana has once. The tickets'
   cases expect it, but rule 3 and README.md's "A newcomer hosts before anyone in their circle has
   another turn" don't mention it. In a season, choosing the newcomer gets round it.
3. **Should a refused choice cover the names?** At 360 by 740, on day 6 of the ticket's case 5, scroll
   until Hana's button is at the bottom of the window, and tap it. "Choose Tesfaye first" then covers
   Tesfaye's button, and a tap there does nothing until you scroll.
4. **Should one break in a save cost every chapter?** With its last 30 characters cut off, a save lost
   both its games and its tick, though the first game's text was whole. The notice named both chapters.

## 2027-01-09, a second review, of 7c8b64a

Four more bugs, all in what the page shows. None was found in the rules or the saves. The code hasn't
changed since the review above, so its bugs and questions still stand.

**What I tried,** on the built site in Chromium, looking where that review didn't:

- 59 random games, with 5,310 steps, mostly while Watch ran at 20 times its speed. They mixed the mouse,
  the keys and a simulated finger with zooming, Undo, Redo, Start over, reloads and changes of chapter.
  Nothing panicked, and the map's hosts, red cups, names and gatherings always matched the cards.
- 103 random seasons, played partway on a build from before hosts could be chosen (27c1dd3), and then
  loaded in this one. None brought a notice. For eight more steps, each had the same cards, diary and
  barred names as the same game played wholly in this build.
- All 28 homes with yards on all the grass that was left, and 300 more days. With the processor slowed
  six times, the slowest of six moves took 0.7 seconds.
- Days that pass between Start over, Undo and Redo. A move in another tab while Start over is asking.
  Double clicks on its answers, Enter held on End day, and the keys after the focused name moves away.
- Short windows, a phone on its side, dark mode, and high contrast as Chromium simulates it.

### Bugs

**1. Redo clears a chapter without a word if a day passed after the Start over.** This isn't bug 2
above. It happens by the button, with nothing pointed at, and the words never come.

- Input: in chapter 7, house Tigist at G4 and Dawit at H4. Start over, say yes, and press Next day.
  Press Undo, which brings both homes back, and then Redo.
- Right answer: "The chapter starts over. Until you reload, Undo will bring back what you had", as it
  says with no Next day. README.md says "Redo repeats it without asking again, and says that it has".
  The ticket at 1ce7c29 says "The page never throws away a neighborhood without asking or telling me".
- What it did: both homes went, and the caption read "Choose where Tigist will live."
- The day can pass by itself, since a win starts Watch and Start over leaves it running. Win chapter 1
  with N3, L9 and D8, start over, wait 15 seconds, Undo and Redo. It goes from 8 of 8 to 3 of 8, and
  says "Choose where Selam will live." Undo still works, but a reload makes the loss final.

**2. In a short, wide window, the caption and End day stay out of sight as the page scrolls.**

- Input: open Bega in a window of 1093 by 500, which is about what a laptop of 1366 by 768 leaves at
  125%. Hang the gate at E8, and scroll down a little to reach what's under the map. Try to take it back.
- Right answer: a little scrolling brings up the caption, the day, Watch and End day. The caption is the
  only place for a preview, the morning's news, and the reason why a move on the map is refused.
- What it did: the map stuck to the top, and that row stayed just below the window. The click seemed to
  do nothing, as its refusal couldn't be seen. As Bega opens, End day first shows after 860 of the page's
  909 pixels of scrolling, when the story and the lonely cups have long gone. Kiremt does the same at
  1024 by 500. At 1280 by 551, the row can be read.

**3. In high contrast, the calendar doesn't show anyone's hours, and the chosen name can't be read.**

- Input: turn on forced colors, as Windows's contrast themes do, and open Bega.
- Right answer: Yonas is shown free at noon and in the afternoon. README.md says that the calendar has
  "the hours of those who are to come", and a season can't be planned without them.
- What it did: all four marks look alike for every arrival, and no visible words give the hours. So do
  the marks under Drinking alone. In a dark theme, "Selam" on her card and "Home" on the chosen tool are
  black on dark brown. In a light one, the chosen tool's name is white on cream.

**4. A refused choice of host isn't in the caption while a square is tapped.** It's a small one, since
the reason does show under the cards.

- Input: on a touch screen of 360 by 740, open Bega, End day, tap B4, and choose Tigist.
- Right answer: "Tigist can't host again until Dawit has had a turn." README.md says "Its reason shows
  in the caption, and also under the cards".
- What it did: the caption still read "Selam would join Dawit and Tigist for coffee in the morning."

### For the owner to decide

1. **Should Undo's limit of 200 steps be told?** Start over promises that Undo works until a reload, and
   README.md gives no limit. In chapter 7, house two people, start over, and then build and take back a
   yard 100 times. Undo stops at the empty map, and the two homes are gone.
2. **May the zoom buttons cover smoke?** At 360 by 740, chapter 3 opens with much of Almaz's smoke at L1
   behind Zoom in. On day 2, Hagos's at N1 is behind the third button. The ticket at 1ce7c29 called it
   misleading when the ribbon hid smoke in that row.
3. **Should a phone on its side be playable without scrolling?** At 740 by 360, tap G2 in chapter 7.
   "Build here" and the preview are a whole screen further down. README.md promises only 360 by 740.
