# Close Enough for Coffee

A small puzzle game in an invented Addis Ababa neighborhood. You place homes, gates, shared yards and
shade trees, and the households form their own coffee circles, wear footpaths to each other's doors
and take turns hosting. The aim is to leave nobody drinking alone. There are six puzzles, then
open land with room for all 28 households, and then three seasons in which you have to plan ahead.

It's a web page of HTML and SVG, written in Stet. Stet's pages are experimental, and this one has
been tried only in Chromium.

    stet run --watch    # serves it at http://127.0.0.1:8080, with Node 22.15 or later
    stet test           # --scripts also checks high contrast
    stet prove

## How to play

Pick a tool and click a square. Pointing at a square first shows what would happen, and clicking a
home shows how far its people can walk. The four marks under a name are that household's free hours.
Smoke marks today's host, and a red cup marks someone who's alone. **Watch** plays the days through,
and **Next day** skips to the next. In a season, only **End day** does, and the names on a circle's
card choose who hosts today. On the map, the arrow keys move and Enter builds. **How to play** has the
other keys. On a touch screen, tap a square and then press **Build here**. Each chapter is saved in the
browser, though a browser that's killed may lose the last minute of play.

## The rules

From the brief:

1. Every pair in a circle is within walking range, and all members share a free hour.
2. A newcomer joins the smallest circle that suits them without splitting it.
3. Each member hosts once before anyone hosts twice.

Where the brief is silent, the page decides as follows.

- **Walking range** is 10 minutes, counting the squares between two homes. Rough grass and empty
  plots take 3, lanes, bridges and gates take 2, and yards take 1. Shade, on the eight squares around
  a tree, takes a minute off, down to 1. Nobody walks diagonally. Footpaths only show where people
  walk, and don't make them faster.
- **A circle** has at most five households, and meets at the first hour that they share. Someone
  alone counts as a circle of one, so a newcomer joins them first. In a tie, the older circle wins.
- **Nothing may split a circle.** A home, a tree or a removal that would put two members out of range
  is refused.
- **Those who are alone look again** after any other change to the land. They go one at a time, and
  the latest housed goes first. Each chooses as a newcomer would. Circles that already have
  company never merge.
- **A newcomer hosts** before anyone in their circle has another turn, after those who haven't yet
  had their first. Their place in the turns counts from the day after they join, so that day's host may
  be having another turn. If they move the circle to a later hour once it has met, that begins tomorrow.
- **Watch** replays the day from the morning after a Stop. A replay isn't a turn. Hosts and guests
  pass behind the names, and never in front.
- **Smoke** rises from the roof of each of today's hosts, and lies over no other home and no name. If
  there's a home on the square above, even a previewed one, it stays low, on the host's own square.
  The zoom buttons may cover smoke in the sky, and a walk's minutes may cover part of low smoke.
- **A red cup** stays on its own home's square, above the name. No home or name covers it, and it
  covers no name or hours.
- **A preview** hides the red cup of everyone to whom the move would give company. If more than one
  circle suits a newcomer, it says why the one wins: it's the smallest, or the oldest of those that
  tie for smallest.
- **No touch on the map changes the game,** whether by a finger or a pen. A tap chooses a square and
  previews it. If the move is allowed, **Build here** or **Take it back** appears, and does just what
  the preview then says. Another tool or newcomer previews the same square afresh. A move, Undo, Redo,
  Start over, another chapter or a lone household's card drops the choice, and so does a second tap on
  a chosen home. A double tap, a pinch or a drag changes only the view, and keeps the choice.
- **On a phone** the story's words go below the map. That keeps the chosen square, its preview and
  the button on one screen of 360 by 740, and a tap never scrolls the page. A phone on its side needs
  scrolling.
- **In a window of 1024 by 500 or more,** the tools, the whole map, the caption, Watch and End day are in
  view together once the heading has scrolled away. If it's 688 high or less, the caption and those
  buttons go beside the map.
- **In high contrast,** dark or light, a free hour and a full cup are filled in, and a busy hour and an
  empty cup aren't. Whatever is chosen has the theme's highlight. The map keeps its own colors.
- **Take back** removes only what you built, and a home only while it has no company.
- **Start over** asks first, and names the chapter. **Keep playing** has the focus, and Escape does the
  same. A yes can be undone. Redo repeats it without asking again. Both stop Watch.
- **Redo** of a Start over, an End day or a choice of host always says so in the caption, wherever
  you're pointing and however many days have passed. The words stay until you point at another square
  or do something else, or another tab changes the chapter. Keys that are held down redo no further.
- **Undo** winds everything back to just before your last move, including the calendar. Each chapter
  has its own, which goes back 200 steps at most. It's forgotten on a reload, and ends if another tab
  changes the chapter, even by Watch.
- **The winner's ribbon** goes beside the map, or below it on a narrow screen, and covers none of it.
- **A damaged save** brings a notice that stays until it's dismissed, whichever chapter is open. It
  names each chapter that has started afresh, where the save shows which it was. It also comes if
  the damage is met while the page is open, and again at each load until the game has been saved.
  A save that's cut short loses every chapter and tick, with that notice.
- **A tab that has missed another's save** makes no move on its old game. It shows the newer one, and
  asks you to try again.

## Seasons

Chapters 8 to 10 are seasons. Each lasts a fixed number of days, and the rules above hold there
except as follows.

- **Each morning** the turns move on, the calendar's news follows in its order, and then those who
  are alone look again, the latest housed first.
- **Someone who arrives** starts waiting, and can't be housed sooner.
- **Someone with new hours** stays in their circle if they all still share an hour. Otherwise they
  leave, and become the youngest circle, of one. Someone who was already alone keeps their circle.
- **Someone who moves away** leaves their circle, or the waiting list, for good. Their home becomes an
  empty plot.
- **Whoever leaves a circle** drops out of its turns, and the rest keep their order. If the leaver was
  due to host, the next does. Whoever joins a circle is a new member, even if they once left it.
- **End day** writes who hosted guests, and who was alone or waiting, into the diary. Each of the
  latter is a lonely cup. It's a step for Undo, stops Watch and drops a tapped square. Holding its key
  down ends only one day. The caption then tells the morning's news, and does so again on Redo.
- **The calendar** shows all the news from the start, with the hours of those who are to come.
- **Watch** plays today and stops.
- **Ending the last day** closes the season to moves. It's won exactly when there's no lonely cup and
  the diary shows every household hosting. So **Yet to host** lists those who are still to arrive,
  and those who have left. A season that can no longer be won still plays to its end.

| Season | Days | Supplies | What it asks you to foresee |
|-|-|-|-|
| Bega | 7 | 1 gate | Who'll be left behind, and who has time to host |
| Belg | 10 | 2 yards, 1 tree | Also which homes would hold on to a piece that's needed later |
| Kiremt | 12 | 1 gate, 3 yards, 2 trees | Also a short stay, a full circle, and five homes for four plots |

### Choosing today's host

In a season, each circle's card has a button for each member.

- **Choosing a guest** makes them today's host. They and the host change places in the turns, and
  nobody else moves. No home, circle, hour or diary entry changes, and nor does any other circle.
- **Only the last choice counts** as hosting. Whoever gives way has had no turn, and whoever was due
  can always be chosen back. A day spent alone is no turn either.
- **Rule 3, on turns, outranks a choice.** Nobody may host again until each of the others has since their last
  turn. So a choice is refused in two cases:
  - The guest has already hosted this circle, and wasn't the one who was due today.
  - The host has already hosted it, and would land ahead of a guest who hasn't. Choosing the last such
    guest is allowed, and after that so is any of the others.
- **A choice** is a step for Undo, is saved, stops Watch and drops a tapped square. The caption says
  who now hosts, and does so again on Redo. Pressing the host's own name does nothing.
- **A refused choice** does none of that. Its reason shows under the cards, or at the window's bottom
  if they run past it. Where that would cover its own card, it goes just above the card instead. It's
  in the caption too, unless a square is being previewed there. A name that would be refused has a dashed outline.
- **An older save** doesn't say when today's host last hosted, so that's read from the diary. For that
  one turn, hosting another circle may count as hosting this one. Rule 3 then asks more, and never less.

## What's proved

The rules are in site/src/rules, which has no state or views. Every game that the page holds comes
from a chapter's opening or a checked save, by moves, new days and their news. For every sequence of those,
`stet prove` shows the following.

**Walks**

- Each kind of square takes the time that's given above, and shade falls only around a tree.
- A walk that's found can really be walked, a step at a time over open ground, and takes as long as
  it says. No easy walk is missed, and none is quicker than the one that's found.
- A walk takes as long from either end.

**Circles**

- Every pair in a circle has a walk of 10 minutes or less, all its members share a free hour, and it
  has at most five. It meets at the first such hour. Every home is in exactly one circle.
- A newcomer joins the smallest circle that has room, shares an hour with them and is wholly within
  range, and is alone only if there's none. That circle loses nobody, and the others don't change.
- A reason for a newcomer's choice is found exactly when more than one circle suits them. It's about
  the circle that wins, and speaks of a tie exactly when another that suits is as small.
- After any other change to the land, those who are alone look again in the order that's given
  above, and each joins the smallest circle that suits them by then. Nobody else changes circles, so
  two who shared one are never parted, and two circles that had company never merge.
- Nobody is ever alone while a circle would suit them.
- Each day, the turn to host moves on by one in every circle. It comes back to someone only when each
  of the others has hosted since. That's also so when someone steps in for a host who has left.
- Whoever joins goes behind today's host and those who haven't hosted, and ahead of the rest, who keep
  their order. So rule 3 counts a newcomer from the next day: on the day they join, the host may be
  having a second turn.

**Moves**

- A move on the map is refused exactly when the season is over, the household isn't waiting, the ground is
  wrong, the supply has run out, the thing isn't yours, the home has company, or a circle would
  split. The refusal that's given is a true one, and so is any name in it.
- Any other move is made. It changes that one square, and not the day. Taking back a home removes
  that household and no other, and never splits a circle.
- No supply is overspent, and what's left is the supply less what you've built.
- Nothing stands on the wrong ground, and nothing that the chapter drew is taken away, apart from
  the fence, grass or plot that you build on. The residents stay in their homes until the calendar
  moves them away. Everyone else is a newcomer who has arrived and hasn't left. Each has the hours
  that the calendar gives them by that day, and just one home.
- Chapters 1 to 7 are won exactly when every newcomer has a home and nobody is alone.
- Saving a game gives a tick only for a win, takes none away, and leaves the other chapters as they
  were. It's refused exactly when the chapter's saved game isn't the one that it's meant to replace,
  as when another tab has changed it.

**Seasons**

- Each morning goes in the order that's given above, and each kind of news does what's said there
  and nothing more. The rules on range, shared hours and being alone hold after it.
- News never parts two households that it doesn't name.
- Ending a day adds one entry to the diary, which names exactly those who hosted guests, were alone
  or were waiting as the day stood. No move or later day changes an entry, and a closed season gains
  none.
- The count of lonely cups is 0 exactly when the diary has nobody alone or waiting. That a higher count
  is right is only tested.
- Once a season is over, that's the reason for refusing every move. It's won exactly when every day
  is in the diary, none has anyone alone or waiting, and everyone who was ever in it is shown hosting.

**Choosing a host**

- A choice is refused exactly when the season is over, the chapter isn't a season, the one chosen
  isn't a guest, or the new order would break rule 3. The refusal is a true one, and so are both names
  in it.
- Any other choice is made. The two change places, nobody else moves, and nobody gains or loses an
  earlier turn. The land, the day, the diary, the circle's hour and the other circles stay as they were.
- Only a guest who has never hosted that circle, or who was due today, can be chosen. Rule 3 never
  stops you choosing back whoever was due, even ahead of a newcomer. Nor does it stop you choosing the
  last in line of those who haven't hosted.
- All this goes by each circle's own record of its turns. That the record agrees with the diary is only
  tested, and so is filling it in from the diary of an older save.

**Why someone is alone**

- "So many minutes away" is the quickest walk, is over 10, and is to a member of a circle that has
  room and shares an hour. "No way through" is said of such a member only if there's no walk of any
  length. A circle that "would suit, but it's full" has five, shares an hour and is wholly within
  range. "Needs a neighbor" is said only if every circle that shares an hour is both full and out of
  range.

The proofs stop at the values that the rules return. They take the chapters and the cast as they're
written, and say nothing of how a value is worded, drawn or stored. Two rules of the page itself are
proved too:

- Start over runs only after a question has been answered yes. The question's wording is only tested.
  Redo isn't covered, and repeats an undone Start over without asking.
- Choosing a square by a tap never changes the game, and nor does a double tap's canceling of that
  choice. That a touch on the map does nothing else is only tested.

## What's checked as it runs

- **A saved game** is loaded only if it keeps the rules above that can be seen in one position: the
  circles, the order of turns, nobody alone whom a circle suits, and its chapter's ground, supplies
  and people on that day. A diary has to have an entry for each ended day, and name only its
  season's people. It's proved that these checks miss none of that, and pass any game that was
  really played. They don't show that some order of moves leads to the position or the diary, and
  ticks aren't checked.
  If a game fails, only its chapter starts afresh, and the old text is kept under `coffee.unread`.
- **A chapter's opening** gets the same check against its chapter each time that it's set up.

The checks read chapters.stet and cast.stet, so Stet asks about old saves after an edit to either
(`stet doc SCHEMAS`). Rewording a title, a story, a hint or the line about a household is safe to
accept. Changing a drawing, a calendar, a name or an hour, or cutting a supply, can lose people's
saves of the chapters that it touches.

## What's only tested

- That each chapter begins as it's drawn, and can be won. That Belg and Kiremt need both yards and
  trees, that their cheapest homes cost something later, and that Kiremt needs a plot that's been left.
- Which reason is given for being alone when several are true.
- That a game reads back from its JSON, that saves from the first release, from before the seasons and
  from before hosts could be chosen still load, and that one game that can't be read costs no other,
  and no tick.
- That each loss from a damaged save is found, and that the notice names the right chapters.
- The whole of the page: its drawing, the minutes on the map's squares, its words, which move a click
  makes, Undo, saving, two tabs at once, the keys, touch and the layout on a phone. That includes the
  cups that a preview hides, that no cup and name overlap, and that the button does what the preview
  says. Turns are proved by the day, so it's only tested that Watch shows each host's gathering just
  once, and never ends a day of a season. So is it that only Undo and Start over take a day out of the
  diary.
- That smoke is on the hosts' roofs and no other home, that Redo says what it did, that the board fits a
  short window, and that a refusal keeps clear of its card. The compiler checks only that every control
  redoes through the same function.
- High contrast, by test/high_contrast.mjs, which reads the pixels of eight screens in each theme.

Touch and high contrast have been tried only in Chromium's simulation, and a pen not at all.

## Stet's parts

The page uses the starter's look, icons, tabs, dialog, toasts, tooltips, shortcuts, extra/undo and
extra/zoomable. A toast tells only of a damaged save, because the caption by the map already
previews each move, and its outcome reads best in the same place. It leaves out extra/data_table,
because the households and circles are short lists of cards, and the calendar and the diary are
sentences in the order of their days, with no columns to sort or filter. A refused choice of host
isn't a toast or a widgets/floating panel, since it should stay until the next move, and scroll away
with the cards. A floating panel stays in the window, and would keep covering the next card.
