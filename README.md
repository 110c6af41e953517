# Brush In Market Day

This page is for sketching Monday's market in front of the Great Mosque of Djenné. You sweep a brush
across the empty square, and it fills with stalls and shoppers, in perspective and in flat colors.
The page always leaves a way to walk through.

## Paint a first market

Run this in the project's folder, and open the address that it prints.

    stet run --watch

The square starts empty. Keep the mouse off it, press Tab three times so that the brush shows, and
then press these keys. The caption is under the picture.

| Press | To | The caption says |
|-|-|-|
| S, Space, → 12 times, Space | lay a row of stalls | 5 stalls opened. |
| L, ↑ 3 times, Space, ← 12 times, Space | lay a lane behind them | Lane laid. Turned 5 sellers. |
| S, ↑ twice, Enter | try a stall on the lane's edge | Skipped 1 stall to leave a way through. |
| W, Enter | send a walker | 1 walker set off. |
| Ctrl+Z, or ⌘Z on a Mac | take the walker back | Undone. |

Now choose "By pace", and use the mouse or a finger. A slow stroke lays a row of stalls, a quick one
sends walkers and the odd goat, and a dab makes a chatting group. "Paint for me" shows how it's
done. You can choose from three skies, and "Save picture" downloads an SVG.

## What's proved, and what's only tested

    stet prove --thorough             # proves the claims
    stet test --thorough --scripts    # runs the tests, some of them in Chromium

The sentences in **bold** below are proved for every market. They cover footprints, the ways
through, the side that a seller faces, what each brush may change, the order of drawing, and when
the page tries to save. The last of those rests on Stet's experimental model of a page.

The rules in plain type are only tested, and most of the limits were found by hand. The proofs are
about the market, and what a brush does to it at a given cell, so they leave two gaps:

- The page around the market is only tested. That includes which brush you chose, your stroke's
  cells and heading, which figures it offers, that it paints at all, the captions, and what's drawn.
- Some terms of the proofs are only tested. These are the square's shape and entrances, where a row
  ends, which cells a seller looks at, who makes way for a seller, and which way is clockwise.

The tests compare Lane, Turn, the count of skips, Undo, reloads and two tabs with plain models, and
they read the picture back from Chromium. The drawings' outlines and colors, and the order of small
pieces on one cell, were only checked by eye. Outlasting a killed browser was checked by hand.

It isn't proved that the page never hangs or meets an error. An index or a sum that isn't proved
safe is checked as it runs, and if that fails, the event is undone. The page has only been tried in
Chromium.

## The rules and limits

### The square

The ground is a grid. Its four entrances are the main gate, a gate on each side, and the mosque's
steps.

- **A person takes one cell, and a stall takes three by three. No two footprints share a cell, and
  none leaves the square.**
- **From every entrance, a walk over empty cells leads to each other entrance, and to the cell in
  front of the middle of every counter. People block a way just as stalls do, and nobody squeezes
  diagonally between two corners.**
- **No stall and no chatting person has a cell on a lane, and no lane leaves the square.**
- **The market refuses a new figure exactly when it would break one of those three rules.** So
  walkers and shoppers may stand on a lane.
- **The plan's green ways lead over empty cells to the main gate, from each entrance and each
  stall's front.** They're the shortest such ways.

### Strokes

- By pace, a stroke is quick from about 450 screen pixels a second, and slow up to about 400. In
  between, it may be either. Its first moments decide, and a pause at either end doesn't count. A
  very short stroke, or a slow processor, can make a slow stroke count as quick. The other brushes
  ignore your pace.
- A brush's first letter chooses it, except that Sand's is N. The arrows move the brush, Space puts
  it down or lifts it, and Enter dabs. A press on the picture, or leaving it, lifts a brush that the
  keys put down, and keeps that stroke as a step of its own.
- Lane, Sand and the eraser follow the pointer's whole path, however short or quick. For the other
  brushes, a slip of up to 12 screen pixels counts as a dab where it landed. So does one of up to
  about 24, if it stops within 0.15 seconds of passing 12.
- A bend counts even if the browser merges its moves into one event, so long as the page is served
  by HTTPS or from your own machine.
- A stroke is under way from the moment of a press, and keeps the brush that it began with, even if
  the picker then shows another. High contrast doesn't show which brush or sky is chosen.
- Escape or Undo drops the stroke that's under way, and nothing else, and Redo is ignored during it.
  An interrupted pointer stroke is dropped too, since it may have been a resting palm.
- The brush stays down if the page never hears the release, or while another mouse button is held.
- "Paint for me" stops when you take over, or leave the window.

### Painting and erasing figures

- **Stalls, Walkers and Groups never move, turn or remove what's there. Only Lane and Sand change
  lanes.**
- Stalls and walkers appear once a stroke's heading is clear, or else when the brush lifts. That
  takes three cells, and up to nine on a slant.
- Shoppers come to new stalls when the brush lifts. A stall's own shoppers are those who stand right
  at its counter and face it.
- **A new group has two to five people.** A stroke's groups stand six cells apart, and so do the
  skipped ones that it counts.
- **The eraser takes exactly the figures that come within one cell of it.** So it can take a stall
  and leave its shopper.

### The side that a seller faces

A side looks onto a lane if one of the three cells straight ahead of the counter's middle is lane,
with no stall or wall before it. Once a stall is open, only Lane and Turn can turn it.

- **A new stall faces the best of the two sides across the stroke, but never one with a wall or a
  stall in front of the counter's middle.**
- **If just one of the sides that are left looks onto a lane, that's the best. Failing that, the
  same goes for the front of a stall in another row.** After those, a seller prefers passing walkers
  and open ground, and never turns away because someone is at the counter.
- **A seller who sees no wall, lane, walker or other row on either side keeps to the last one's side
  of the row.** So a straight row faces one side of itself at any slant, even with a wobble of a
  cell, though that can be near for one stall and left for the next.
- A stall opens a cell or two later if it would stand at a counter of its own row, or have one of
  that row's stalls at its own. That isn't a skip.
- A row keeps its side round a bend, and a corner begins another row. A bend is measured between the
  stroke's latest heading and the straight line that leads there from where the row began, so gentle
  bends can add up to a corner. It's a corner if it turns back, or if it's over about 63 degrees and
  lies some three cells off the line from the row's start to the brush.
- A stroke that doubles back in front of its sellers, within their sight, makes a second row that
  faces them.

### Skips

- A figure is skipped if there's room for it, but it would close a way or break the rule of lanes. A
  stall is also skipped if it has no side to face, if someone stands at the counter on its best
  side, or if no walk leads there. Its row carries on at the next cell where one can open.
- The caption counts the skips, and the picture outlines them for a moment. The brush tries every
  cell, and tries that couldn't both have stood count as one.
- A straight stroke across the square, or into the distance, counts a skip for every three cells
  where there was room but no stall opened. That isn't promised for each leg of a stroke that turns
  a corner or doubles back, where a stall isn't counted right before or behind another skipped one.
- Groups, and a straight stroke of Stalls, count no more than they'd have had room for on open sand.
  So a wobbly row may lose its last outline when the brush lifts. In a tight scribble the skipped
  stalls all fit side by side, but now and then open sand would have held one fewer.
- Open sand has no gate to keep clear, so a stall that would close one counts as skipped, even in an
  empty square.

### Lane and Sand

- **Lane makes lane of exactly the square's cells within one cell of the brush. Sand turns the same
  cells back, and changes no figure.**
- **While Lane is down, it removes exactly the stalls and chatting people on its cells, and those
  stalls' shoppers.** So it can leave one of a group alone.
- When Lane lifts, every seller with a lane behind and none in front turns right round, however far
  from the stroke, and even if it laid no new lane. The stall keeps its place, wares and colors. Its
  shoppers make way by leaving, and so does anyone in front of the new counter. If even then no walk
  would lead there, the seller doesn't turn, and nobody leaves.
- **In the end, no such seller who could turn is left. No stall is lost, no other seller turns, and
  only people who make way leave.** Then shoppers come to the turned stalls, and nothing else
  changes.

### Turn

- A dab on any of a stall's nine cells turns it once, and a longer stroke counts as a dab where it
  began. Clockwise is as the plan shows it: near, left, far, right.
- **Turn changes nothing but the way that one stall faces, and where its own shoppers stand, and
  only when it lifts. The stall keeps its place, wares and colors. The shoppers keep their clothes,
  and their places along the counter.**
- **The stall takes the first side clockwise where everyone would have room and every way would stay
  open. If there's none, nothing changes. Lanes don't sway it.** The next Lane stroke treats that
  seller like any other.
- So Turn passes over a side with a wall, a stall or even one passer-by in front of the counter's
  middle, and the caption doesn't say which. A stall at one end of the counter is only in the way if
  a shopper needs that place.
- If a stray shopper faces the new counter, they become the stall's own, and go round with it.
- If nobody turns, the caption says so, and there's nothing to undo.

### Undo and saving

- A market is its figures and its lanes. Undo goes back 200 changes to it. A whole stroke is one
  change, and so is Clear, which doesn't ask first. A reload forgets what there was to undo.
- **The page tries to save after each change that Undo can take back, and after each Undo and Redo
  of one.** So what's shown is what's saved, apart from a stroke that's under way, or after a save
  has failed. At those times, the browser asks before you leave.
- The market is kept in your browser, even through a crash, though a crash in the same instant as a
  change can lose that change. If the browser has no room, the page says so and goes on.
- Loading turns nobody, and checks the square's three rules each time. A market that breaks one, or
  can't be read, is refused whole, and the square opens empty. The page says so, and the next save
  keeps the old text under the key "market.unread".
- A save with a misspelt field name can open without that part, and without a warning. The next save
  then keeps the old text under "market.replaced".
- Tabs share one market, and two are never merged. A change in another tab drops this tab's Undo
  history, and any stroke that's under way. A tab never saves over a market that it hasn't shown. If
  it has unsaved work, it goes on showing that, and says that it can't save.

### The picture

- **Nearer figures come later in the order of drawing, whichever were painted first. Each figure
  comes once for each row that it stands in.** So no person, heap, pole or roof covers a nearer one.
- Shadows and mats lie under everyone, and under the walls. A roof covers its own stall, a parasol
  is behind its seller, and the near wall covers everything. The side walls are behind every figure,
  so a hand or a pole can stray a little over a gatepost.
- Everything stands on its own ground, at the scale of its distance, and the walls and gates are
  where the grid has them. People are turned the way that they face, and wares are on the aisle's
  side. When a stall turns, its three heaps may change places, and its counter may hide or show a
  sack.
- Lanes lie on their own cells, in the plan too, and under the shadows and the mosque. They're
  darker than the sand under each sky. Lanes that meet, even at a corner, have one edge. That's
  smoothed, so it follows a straight lane's slant to within 15 degrees, and can stray half a cell
  from the grid, or a little more at a bend.
- Even a lane alone hides the empty square's hints.
- The saved file is as on the page inside its frame, and draws nothing outside it.
- Painting gets less smooth past about 500 figures, which is some three times a busy market.

## The code

It's written in Stet, whose pages are experimental, and it's all in site/src. The scripts in test/
drive the built page, and need Node.

| Job | Files |
|-|-|
| The square's rules | ground, figure, market, ways (with lemmas in proofs/) and layers |
| From a hand to a stroke | gesture, perspective, trail and stroke |
| What each brush does, in marks/ | stalls, walkers, groups, eraser, lane, sand and turn |
| What those build on, in marks/ | row, aisles, newcomers and skips |
| The state | studio |
| Input | easel, keyboard, commands, brushes, skies and demonstration |
| What's shown | picture, art/, light, shapes, verges, guides, plan, remarks and download |

Tests share only four files. helpers.tests builds markets and strokes, and models.tests has what the
plain models share. Page tests paint with hand.tests, and read the page back with eye.tests. The eye
knows a part of a drawing by its class, so a new part needs a class, and a place in the eye's
`Name`.

The page uses Stet's look, icons, dialog, tooltips, shortcuts and extra/undo. It leaves out
extra/zoomable and extra/gestures, since they pan on a drag, and here a drag paints. It leaves out
toasts, since every stroke gets a remark, and one caption does that without covering anything.
