# Close Enough for Coffee

A small puzzle game in an invented Addis Ababa neighborhood. You place homes, gates, shared yards and
shade trees, and the households form their own coffee circles, wear footpaths to each other's doors
and take turns hosting. The aim is to leave nobody drinking alone. There are six puzzles, and then
open land with room for all 28 households.

It's a web page of HTML and SVG, written in Stet. Stet's pages are experimental, and this one has
been tried only in Chromium.

    stet run --watch    # serves it at http://127.0.0.1:8080, with Node 22.15 or later
    stet test
    stet prove

## How to play

Pick a tool and click a square. Pointing at a square first shows what would happen, and clicking a
home shows how far its people can walk. The four marks under a name are that household's free hours.
Smoke marks today's host, and a red cup marks someone who's alone. **Watch** plays the days through,
and **Next day** skips to the next. On the map, the arrow keys move and Enter builds. **How to play**
has the other keys. Each chapter is saved in the browser.

## The rules

From the brief:

1. Every pair in a circle is within walking range, and all members share a free hour.
2. A newcomer joins the smallest circle that suits them without splitting it.
3. Each member hosts once before anyone hosts twice.

Where the brief is silent, the page decides as follows.

- **Walking range** is 10 minutes, counting the squares between two homes. Rough grass and empty
  plots take 3, lanes, bridges and gates take 2, and yards take 1. Shade, on the eight squares around
  a tree, takes a minute off, down to 1. Nobody walks diagonally. Footpaths only show where people
  walk, and don't make them faster.
- **A circle** has at most five households, and meets at the first hour that they share. Someone
  alone counts as a circle of one, so a newcomer joins them first. In a tie, the older circle wins.
- **Nothing may split a circle.** A home, a tree or a removal that would put two members out of range
  is refused.
- **Those who are alone look again** after any other change to the land. They go one at a time, and
  the latest to have arrived goes first. Each chooses as a newcomer would. Circles that already have
  company never merge.
- **A newcomer hosts** before anyone in their circle has another turn, after those who haven't yet
  had their first.
- **Take back** removes only what you built, and a home only while it has no company.
- **Undo** winds everything back to just before your last move, including the calendar. It's
  forgotten on a reload, on changing chapter, or when another tab saves.

## What's proved

The rules are in site/src/rules, which has no state or views. For every map and every sequence of
changes, `stet prove` shows that:

- Every pair in a circle has a walk of 10 minutes or less, all its members share a free hour, and it
  has at most five. Every home is in exactly one circle. A saved game that breaks any of this isn't
  loaded.
- A walk that's found can really be walked, a step at a time over open ground, and takes as long as
  it says. No easy walk is missed, and none is quicker than the one that's found. Between two homes,
  that's the walk from whichever comes first on the map.
- A newcomer joins the smallest circle that has room, shares an hour with them and is wholly within
  range, and is alone only if there's none. That circle loses nobody, and the others don't change.
- Building is refused for splitting a circle exactly when it would put two members out of range, and
  changing the land never parts two who shared a circle.
- Each day, the turn to host moves on by one in every circle. Nobody hosts again until each of the
  others, newcomers included, has hosted since that member's last turn.

## What's only tested

- The time that each kind of square takes, and where shade falls. It's proved only that a square
  takes 1 to 3 minutes, and which kinds can't be crossed.
- That those who are alone find a circle as soon as one suits them, and choose the smallest.
- Supplies, what may be built where, what counts as a win, and that every chapter can be won.
- The reasons that the page gives for someone being alone.
- The whole of the page: its drawing, its words, Undo, saving, two tabs at once, the keys and the
  layout on a phone.

## Stet's parts

The page uses the starter's look, icons, tabs, dialog, tooltips, shortcuts, extra/undo and
extra/zoomable. It leaves out toasts, because the caption under the map already previews each move,
and its outcome reads best in the same place. It leaves out extra/data_table, because the households
and circles are short lists of cards, with no columns to sort or filter.
