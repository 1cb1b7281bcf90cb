# Close Enough for Coffee

This is a small puzzle game about an invented Addis Ababa neighborhood, where roasting coffee and
inviting the neighbors is a cherished custom. You place homes, gates, shared yards and shade trees,
and the households form their own coffee circles and take turns hosting. The aim is to leave nobody
drinking alone. There are six puzzles, then open land for all 28 households, and then three seasons
in which you have to plan ahead.

## Run it, and win a chapter

The game is a web page of HTML and SVG, written in Stet, whose pages are experimental. You need Stet
and Node 22.15 or later. Run this, and open http://127.0.0.1:8080.

    stet run --watch

Chapter 1 opens with three of its eight households in company, and three newcomers waiting. The Home
tool is already chosen, so click these empty plots in order. Columns go from A on the left to N, and
rows from 1 at the top to 9.

| Click | The caption says | In company |
|-|-|-|
| N3, at the right edge, near Tigist | Selam will join Tigist for coffee in the morning. | 5 of 8 |
| L9, on the bottom row, near Kebede | Chaltu will join Kebede for coffee in the evening. | 7 of 8 |
| D8, at the lower left | Genet will join Almaz, Mulu and Yonas for coffee in the afternoon. | 8 of 8 |

A ribbon now says "Nobody drinks alone", the chapter gets its tick, and **Next chapter** leads on.

Every chapter is played by picking a tool and clicking a square. Pointing at a square previews the
move, and clicking a home shows how far its people can walk. The four marks under a name are that
household's free hours. Smoke marks today's host, and a red cup marks someone who's alone. On the
map, the arrow keys move and Enter builds, and **How to play** lists the other keys.

## The game's rules

The first three come from the brief in SPEC.md, and the rest fill in where it's silent.

1. Every pair in a circle is within walking range, and all members share a free hour.
2. A newcomer joins the smallest circle that suits them without splitting it.
3. Each member hosts once before anyone hosts twice.

- **Walking range** is 10 minutes, counting the squares between two homes. Rough grass and empty
  plots take 3, lanes, bridges and gates take 2, and yards take 1. Shade, on the eight squares around
  a tree, takes a minute off, down to 1. Nobody walks diagonally, and footpaths make nobody faster.
- **A circle** has at most five households, and meets at the first hour that they share. Someone
  alone counts as a circle of one, so a newcomer joins them first. In a tie, the older circle wins.
- **Nothing may split a circle,** so a move that would put two members out of range is refused.
- **Those who are alone look again** after any change to the land but a new home. The latest housed
  goes first, and each chooses as a newcomer would. Circles that have company never merge.
- **The turn to host** moves on by one each day. A newcomer goes behind today's host and those who
  haven't hosted, and ahead of the rest. So rule 3 counts them from the next day, and today's host
  may be having another turn. If they move a circle that has met to a later hour, that begins tomorrow.
- **Take back** removes only what you built, and a home only while it has no company.
- **Chapters 1 to 7 are won** when every newcomer has a home and nobody is alone.

### Seasons

Chapters 8 to 10 are seasons, which last a fixed number of days. The calendar shows all their news
from the start, with the hours of those who are to come.

| Season | Days | Supplies | What it asks you to foresee |
|-|-|-|-|
| Bega | 7 | 1 gate | Who'll be left behind, and who has time to host |
| Belg | 10 | 2 yards, 1 tree | Also which homes would hold on to a piece that's needed later |
| Kiremt | 12 | 1 gate, 3 yards, 2 trees | Also a short stay, a full circle, and five homes for four plots |

- **Each morning** the turns move on, the news follows in its order, and then those who are alone
  look again.
- **Someone who arrives** starts waiting, and can't be housed sooner.
- **Someone with new hours** stays in their circle if they all still share an hour, or if they were
  alone. Otherwise they leave, and become the youngest circle, of one.
- **Someone who moves away** leaves their circle, or the waiting list, for good. Their home becomes an
  empty plot.
- **Whoever leaves a circle** drops out of its turns, and the rest keep their order. If the leaver was
  due to host, the next does. Whoever joins a circle is a new member, even if they once left it.
- **Ending a day** writes who hosted guests, and who was alone or waiting, into the diary. Each of the
  latter is a lonely cup.
- **Ending the last day** closes the season to moves. It's won if there's no lonely cup and the diary
  shows every household hosting. So **Yet to host** includes those who are still to arrive, and those
  who have left. A season that can no longer be won still plays to its end.

### Choosing a host

In a season, you can press a guest's name on a circle's card to make them today's host. Pressing the
host's own name does nothing.

- **The two change places** in the turns. Nobody else moves, and no home, circle, hour or diary entry
  changes.
- **Only the last choice counts** as hosting. Whoever gives way has had no turn, and whoever was due
  can always be chosen back. A day spent alone is no turn either.
- **Rule 3 outranks a choice.** A guest is refused if they've already hosted this circle and weren't
  due today. They're also refused if the host has hosted it, and would land ahead of a guest who
  hasn't. Choosing the last such guest is allowed, and after that so is any of the others. A name
  that would be refused has a dashed outline.

## How the page behaves

### The controls

- **Watch** plays the days through, and **Next day** skips to the next. In a season, Watch plays only
  today. After a Stop it replays the day from the morning, which isn't another turn. A winning move
  starts Watch, unless you've asked for reduced motion.
- **End day** is the only way to pass a season's day, and holding its key down ends only one.
- **Start over** asks first, and names the chapter. **Keep playing** has the focus, and Escape does
  the same.
- **Start over, End day and a choice of host** are each a step for Undo. Each stops Watch, and the
  caption says what came of it. A choice that the rules refuse only shows its reason.
- **Undo** winds everything back to just before your last step, including the calendar. Each chapter
  has its own, which goes back 200 steps at most. It's forgotten on a reload, and ends if another tab
  changes the chapter, even by Watch.
- **Redo** of a Start over, an End day or a choice of host repeats its words, wherever you're pointing
  and however many days have passed. They stay until you point at another square or do something
  else, or another tab changes the chapter, and keys that are held down redo no further. Redo of a
  Start over doesn't ask again, and is the only Redo that stops Watch.
- **A preview** hides the red cup of everyone to whom the move would give company. If several circles
  suit a newcomer, it says whether the winner is the smallest, or the oldest in a tie.
- **No touch on the map changes the game,** whether by a finger or a pen. A tap chooses a square and
  previews it, afresh for each tool or newcomer. If the move is allowed, **Build here** or **Take it
  back** appears, and does just what the preview says. A move or any other step, Undo, Redo, another
  chapter or a lone household's card drops the tapped square, and so does a second tap on the same
  home. A double tap, a pinch or a drag changes only the view.

### The map and the window

- **Smoke** rises from each host's roof, and lies over no other home and no name. Under another home,
  even a previewed one, it stays low, on the host's own square. The zoom buttons may cover smoke in
  the sky, and a walk's minutes may cover part of low smoke.
- **A red cup** stays on its own home's square, above the name. No home or name covers it, and it
  covers no name or hours. Hosts and guests always pass behind the names.
- **The ribbon** goes beside the map, or below it on a narrow screen, and covers none of it.
- **The reason for a refused choice** shows under the cards, or at the window's bottom if they run
  past it. Where that would cover its own card, it goes just above the card. It's in the caption too,
  unless a square is being previewed.
- **On a phone** the story's words go below the map, so that a tapped square, its preview and its
  button fit one screen of 360 by 740. A tap never scrolls the page. A phone on its side needs scrolling.
- **In a window of 1024 by 500 or more,** the tools, the whole map, the caption and the days' buttons
  are in view together once the heading has scrolled away. If it's 688 high or less, the last two go
  beside the map.
- **In high contrast,** dark or light, a free hour and a full cup are filled in, and a busy hour and an
  empty cup aren't. Whatever is chosen has the theme's highlight. The map keeps its own colors.

### Saves

- **Each chapter is saved** in the browser as you play, though a browser that's killed may lose the
  last minute.
- **A tab that has missed another's save** makes no move on its old game. It shows the newer one, and
  asks you to try again.
- **A damaged game** costs only its own chapter, which starts afresh, but a save that's cut short
  loses every chapter and tick. The old text is kept under `coffee.unread`. A notice names the lost
  chapters where the save shows them, and stays until it's dismissed, whichever chapter is open. It
  comes as soon as the damage is met, and again at each load until the game has been saved.
- **An older save** doesn't say when today's host last hosted, so that's read from the diary. For that
  one turn, hosting another circle may count as hosting this one. Rule 3 then asks more, and never less.

## What's proved

Every game that the page holds comes from a chapter's opening or a checked save, by moves, new days
and their news. For every sequence of those, `stet prove` shows the following.

- **Walks** take the times that are given above, and as long from either end. A walk that's found can
  really be walked, none is quicker, and no walk within range is missed.
- **Circles** keep rule 1, the limit of five and their first shared hour, and every home is in exactly
  one. Newcomers and those who look again choose as the rules say, and nobody else changes circles,
  so no move parts a circle or merges two that have company. Nobody is ever alone while a circle would
  suit them. The reason for a newcomer's choice is true, and is found exactly when several suit them.
- **Turns** move on and take in newcomers as the rules say. The turn comes back to someone only when
  each of the others has hosted since, even if they step in for a host who has left.
- **A move on the map** is refused exactly when the season is over, the household isn't waiting, the
  ground is wrong, the supply has run out, the thing isn't yours, the home has company, or a circle
  would split. The reason that's given is true, and so is any name in it. Any other move changes that
  one square, and not the day. Taking back a home removes that household and no other.
- **A game always fits its chapter.** What's left of a supply is exact, and never overspent. Nothing
  stands on the wrong ground, and nothing that the chapter drew goes, but for the square that you
  build on. The people, their hours and the residents' homes are as the calendar has them, and nobody
  has two homes.
- **A season's mornings** go as the rules say, and news never parts two households that it doesn't name.
- **The diary** gains one true entry for each ended day, and no move or later day changes one. The
  count of lonely cups is 0 exactly when it has nobody alone or waiting.
- **A choice of host** is refused exactly when the season is over, the chapter isn't a season, the one
  chosen isn't a guest, or it would break rule 3. The reason and its names are true. Any other choice
  does just what the rules say. Rule 3 never bars whoever was due, or the last in line of those who
  haven't hosted. All this goes by each circle's own record of its turns.
- **A chapter or a season is won** exactly when the rules say. A closed season refuses every move for
  that reason, and gains no entry.
- **Saving a game** gives a tick only for a win, takes none away, and leaves the other chapters alone.
  It's refused exactly when the saved game isn't the one that it's meant to replace.
- **The reason why someone is alone** is true. "So many minutes away" is the quickest walk, and "no
  way through" means none of any length. Both are said of a member of a circle that has room and
  shares an hour. A full circle "would suit" only if it shares an hour and is within range. "Needs a
  neighbor" is said only if every circle that shares an hour is both full and out of range.

These proofs take the chapters and the cast as they're written, and say nothing of how a value is
worded, drawn or stored. Of the page itself, it's proved that Start over runs only after a yes, which
doesn't cover its Redo. The compiler also checks that only the controls write the save, that there's
just one way to redo, and that tapping a square, or canceling that by a double tap, saves nothing.

## What's checked as it runs

- **A saved game** is loaded only if it keeps the rules that can be seen in one position. Its diary
  must have an entry for each ended day, and name only its season's people. It's proved that these
  checks miss none of that, and pass any game that was really played. They don't show that some order
  of moves leads to the position or the diary, and ticks aren't checked.
- **A save's day has no upper limit** outside a season, so one that's edited by hand to the largest
  number breaks Next day.
- **A chapter's opening** is checked against its chapter each time that it's set up.

## What's only tested

- Each chapter begins as it's drawn, and can be won. Belg and Kiremt need both yards and trees, their
  cheapest homes cost something later, and Kiremt needs a plot that's been left.
- A count of lonely cups above 0 is right, and so is the pick among several true reasons for being alone.
- A circle's record of its turns agrees with the diary, and is filled in from it for an older save.
- A game reads back from its JSON, saves from earlier versions still load, and each loss is found.
- All the rest of "How the page behaves" is only tested, along with the page's drawing, its words and
  which move a click makes. So it's only tested that Watch shows each gathering just once, and that
  only Undo and Start over take a day out of the diary.

The page has been tried only in Chromium. Touch and high contrast were simulated, and a pen wasn't tried.

## Where things are

    stet test --scripts    # all the tests, which need Chromium and take about ten minutes
    stet prove

- **site/src/rules** has the game's rules and proofs, with no state or views. Begin with game.stet.
  The spec functions, as in moves.stet, choosing.stet and hearing.stet, and the tests' own models are
  a second opinion, so keep them apart from the code that they check.
- **site/src/controls.stet** says what each control does. The state that it changes is in play.stet
  (the game and Undo), saves.stet, toolbox.stet, pointing.stet, messages.stet and clock.stet.
- **The views** begin at site/src/app.stet. The drawings are in site/src/art, the sentences are mostly
  in reports.stet and words.stet, and the style sheets are in site/styles.
- **The tests** are the .tests files, which are named by subject and share helpers.tests.
  test/high_contrast.mjs reads the pixels of eight screens in each theme.

Saves are checked against chapters.stet and cast.stet, so Stet asks about old saves after an edit to
either (`stet doc SCHEMAS`). Rewording a title, a story, a hint or the line about a household is safe
to accept. Changing a drawing, a calendar, a name or an hour, or cutting a supply, can lose people's
saves of the chapters that it touches.

The page uses Stet's look, icons, tabs, dialog, toasts, tooltips, shortcuts, extra/undo and
extra/zoomable. It leaves out extra/data_table, because its lists are cards and sentences with no
columns to sort or filter. A toast tells only of a damaged save, since a move's outcome reads best
where its preview was. A refused choice isn't a toast or a widgets/floating panel, since it should
stay until the next move, and scroll away with the cards.
