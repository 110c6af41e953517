# Brush In Market Day

Sweep a brush across the empty square in front of the Great Mosque of Djenné, and Monday's market
fills it, in perspective and in flat colors.

- **A slow stroke** lays a row of stalls. Shoppers come when you lift the brush.
- **A quick stroke** sends a stream of walkers, with the odd goat.
- **A dab** makes a chatting group.

There's also a brush for each that ignores your pace, an eraser, two brushes for lanes, one that
turns a stall, Undo, three skies, and a plan that shows the ways through. "Paint for me" shows how
it's done, and "Save picture" downloads an SVG. With the keyboard, the arrows move the brush, Space
puts it down or lifts it, and Enter dabs. The market is kept in your browser, even through a crash.

    stet run --watch                  # serves the page
    stet prove --thorough             # proves the rules
    stet test --thorough --scripts    # runs the tests, some of them in Chromium

It's written in Stet, whose pages are experimental. It has only been tried in Chromium. Painting
gets less smooth past about 500 figures, which is some three times a busy market.

## Limits

- A save with a misspelt field name can open without that part, and without a warning.
- A very short stroke, or a slow processor, can make a slow stroke count as quick.
- A release that the page never hears leaves the brush down.
- High contrast doesn't show which brush or sky is chosen.

## Lanes

**Lane** (key L) makes lane of every cell of the square within one cell of its path, and **Sand**
(key N) turns the same cells back. Sand changes no figure, and the eraser changes no lane.

- **Walkers and shoppers may stand on a lane.** A stall or a chatting person is skipped there, and
  the Lane brush removes those that it touches. A stall's shoppers, who stand right at its counter
  and face it, go with it.
- **A side looks onto a lane** if one of the three cells straight ahead of the counter's middle is
  lane, with no stall or wall before it. If just one of a new stall's sides does, that's its best.
- **When the Lane brush lifts,** every seller with a lane behind and none in front turns right
  round. Their shoppers leave, and so does anyone in front of the new counter. If even then no walk
  would lead there, the seller doesn't turn, and nobody leaves. That goes on until nobody else can
  turn, and then shoppers come to the turned stalls.
- **Lanes are part of the market,** for Undo, Redo, Clear, reloads and other tabs. A saved market
  with a lane outside the square, or under a stall or a chatting person, is refused whole. Loading
  turns nobody.

## Turning a stall

A dab of **Turn** (key T) on any of a stall's nine cells turns it a quarter clockwise, as the plan
shows it: near, left, far, right. It turns when the brush lifts, and a longer stroke counts as a dab
where it began. Each turn is one step for Undo.

- **The stall keeps its place, wares and colors.** Its shoppers go round with it, and stand at the
  new counter as they stood at the old one. Nobody comes or leaves, and nothing else changes. As
  after a Lane stroke, the three heaps may change places, and the counter may hide or show a sack.
- **It passes over a side with a wall or another stall at the counter.**
- **It also passes over a side that would break rule 1 or 2 below.** That's when a person stands in
  front of the counter's middle, when no walk would lead there, or when one of its shoppers would
  have no room or would close a way. The ticket doesn't name these, but nobody else may be moved.
- **If every other side is passed over,** or the dab is on no stall, the caption says so, and
  there's nothing to undo.
- **Lanes don't sway it,** so it can turn a seller away from one. The next Lane stroke treats that
  seller like any other.

## The rules, which are proved

The ground is a grid. The four entrances are the main gate, a gate on each side, and the mosque's
steps.

The proofs are about the market, and what a brush does to it at a given cell. **For every rule, the
page around that is only tested:** which brush you chose, which cells your stroke visits, that it
paints anything at all, the captions, and what's drawn. Nor is it proved that the page never hangs
or meets an error. Any other gap follows its rule.

1. **No two footprints share a cell,** and none leaves the square. A person takes one cell, and a
   stall takes three by three. The square's shape and the places of its entrances are only tested.
2. **There's always a way through.** From every entrance, a walk over empty cells leads to each
   other entrance, and to the cell in front of every stall's counter. The market refuses a new
   figure exactly when it would break rule 1, 2 or 8. Which figures a stroke offers it is only
   tested.
3. **Nearer figures come later in the order of drawing,** whichever were painted first. Each figure
   comes once for each row that it stands in. That the page follows this order is only tested.
4. **The green ways are real.** One leads to the main gate from each entrance and each stall's
   front, a step at a time over empty cells. That they're the shortest is only tested.
5. **Every new stall faces its best side.** It picks from the two sides across the stroke, but never
   one with a wall or a stall in front of the counter's middle. If just one of those left looks onto
   a lane, it faces that lane or isn't opened. Failing that, the same goes for the front of a stall
   that isn't in its own row. **The stalls of a row never turn each other round:** a seller who sees
   no wall, lane, walker or other row on either side keeps to the last one's side of the row. The
   rest of the choice is only tested: the stroke's heading, where one row ends and the next begins,
   which cells a seller looks at, the lesser preferences and ties. So is carrying a row on after a
   skipped stall.
6. **Each brush keeps to its own job.**
   - Painting figures never moves, turns or removes what's there. A new group has two to five
     people.
   - The eraser takes exactly the figures that come within one cell of it.
   - Only Lane and Sand change lanes, and they change exactly the square's cells within one cell.
   - Sand changes no figure. While Lane is down, it removes exactly the stalls and chatting people
     on its cells, and those stalls' shoppers.
7. **The page tries to save after each change that Undo can take back,** and after each Undo and
   Redo of one. That the market is then stored is only tested. So are that every change can be
   undone, and what Undo and Redo bring back. This proof rests on Stet's experimental model of a
   page.
8. **No stall and no chatting person has a cell on a lane,** and no lane leaves the square.
9. **After a Lane stroke, no seller who could turn has a lane behind and none in front.** Turning
   them loses no stall, turns no other seller, and sends away only people who make way for a turn.
   Only tested: which cells a seller looks at, who has to make way, that these stalls keep their
   places, wares and colors, and that lifting the brush does nothing more but bring their shoppers.
10. **Turn changes nothing but the way one stall faces, and its own shoppers,** and only when it
    lifts. The stall keeps its place, wares and colors, and the shoppers keep their clothes. A turn
    takes the first side clockwise where rules 1 and 2 would hold, with each shopper at the same end
    of the counter. If there's no such side, nothing changes. Only tested: which way is clockwise,
    and that lifting the brush makes exactly one such turn.

Rules 1, 2 and 8 hold for every market, so they also hold after turning, erasing, undoing and
loading.

## What's only tested

- **The picture,** which is read back from Chromium for two crowded markets and some small ones.
  - Shadows and mats lie under everyone, and under the walls. No person, heap, pole or roof covers
    one in a nearer row. A roof covers its own stall, a parasol is behind its seller, and the near
    wall covers everything.
  - Everything stands on its own ground, at the scale of its distance.
  - Sellers and visitors are turned the way that they face, and wares are on the aisle's side.
  - Lanes lie on their own cells, in the plan too, and under the shadows and the mosque. They're
    darker than the sand under each sky.
  - The walls and gates are where the grid has them.
  - The saved file draws nothing outside its frame, and is as on the page inside it. Its pixels are
    read in windows of four shapes.
- **What's shown is what's saved,** apart from a stroke that's under way, or after a save has failed.
  That's a `tested claim`, which is tried after every event of every page test.
- **Undo, Redo, Clear, reloads and two tabs,** which are compared with a plain model on generated
  steps.
- **Dropping a stroke takes back that stroke, and nothing else.** Every brush is tried with the
  pointer still, slipped and well on its way.
- **Lane, Sand and the eraser do the same along the same cells,** at three paces and in two sizes of
  window. A bend counts even if the browser merges its moves into one event, so long as the page is
  served by HTTPS or from your own machine.
- **A row that runs straight across the square, or straight into the distance, counts every skipped
  stall,** and outlines it. That's one for every three cells where there was room but no stall could
  open, whatever kept it from opening. It's compared with a plain model, in all four directions.
- **The caption counts no more skipped figures than the stroke had room for on open sand.** That's
  tried for Groups on winding paths, and for Stalls on straight ones, at any slant and with a cell's
  wobble. In a tight scribble the skipped stalls all fit side by side, but now and then open sand
  would have packed in one fewer.
- **No save destroys a market that hasn't been shown,** whether it's another tab's or can't be
  opened. That a save outlasts a killed browser was checked by hand.
- Lanes that meet have one edge, and a straight lane's edges follow its slant to within 15 degrees.
- A stroke follows the hand's own path. A straight row at any slant stays one row and faces one side,
  even with a wobble of a cell to either side. A stroke that doubles back in front of its sellers,
  and within their sight, makes a second row that faces them.
- Perspective, telling the paces apart, the plan, the captions, the keys and downloading.

The drawings' outlines and colors, and the order of the other pieces on one cell, were checked by
eye. The side walls are behind every figure, so a hand or a pole can stray a little over a gatepost.

## What's checked as it runs

- A saved market is held to the first two rules and the eighth each time that it's loaded.
- An index or a sum that isn't proved safe has a guard. If one fails, that event is undone.

## Where the brief was silent

- People block a way just as stalls do, so a person can be skipped too. So is a stall that couldn't
  be reached itself. Nobody squeezes diagonally between two corners.
- A stroke is quick from about 450 screen pixels a second, and as a rule slow up to about 400 (see
  Limits). In between, it may be either. Its first moments decide, and it then stays what it is. A
  pause at either end doesn't count.
- Lane, Sand and the eraser follow the pointer's whole path, however short or quick. For the other
  brushes, a small slip counts as a dab where it landed. A slip of up to 12 screen pixels always
  does. So does one of up to about 24, if it stops within 0.15 seconds of passing 12.
- A stroke is under way from the moment of a press, and keeps the brush that it began with. Escape
  and Undo drop just that stroke, and Redo is ignored during it. An interrupted pointer stroke is
  dropped too, since it may have been a resting palm.
- A brush that the keys put down is lifted by any press on the picture, or by leaving the easel. Its
  stroke is kept, as a step of its own.
- Stalls and walkers appear once a stroke's heading is clear, or else when the brush is lifted. That
  takes three cells, and up to nine on a slant.
- A seller prefers the front of another stall, then passing walkers and open ground, and doesn't
  turn away because someone is in the way. If someone stands at the counter on the best side, or no
  walk leads there, the stall is skipped and the caption counts it. The row carries on at the next
  cell where one can open. Once it's open, a stall turns only when Turn or Lane lifts.
- A straight row faces one side of itself, at any slant. That can be near for one stall and left for
  the next. Only a wall, a lane, passing walkers or another row turns a seller from it, and those
  after then follow that seller. A stall opens a cell or two later, and doesn't count as skipped, if
  it would stand at a counter of its own row, or have one of that row's stalls at its own.
- A bend is measured between two straight lines: the stroke's latest heading, and the line from
  where the row began to where that heading sets off. So gentle bends can add up to a corner. A
  stroke begins another row where it turns back by that measure, or where it bends by over about 63
  degrees and is some three cells out of true. Round a gentler bend, the row keeps to the same side.
- The brush tries every cell, and tries that couldn't both have stood count as one skip. Groups
  stand six cells apart, and so do the skipped ones that the caption counts. Where a stroke turns a
  corner or doubles back, a skipped stall isn't counted right before or behind another.
- Open sand has no gate to keep clear, so a stall that would close one counts as skipped, even in an
  empty square. If a wobble would have cost a row a stall on open sand, the row may lose its last
  outline when the brush lifts.
- Lane turns every seller in the square who can, however far from the stroke, and even if it laid no
  new lane. The caption is then "Lane laid. Turned 1 seller."
- A lane takes only the people of a group whom it touches, so it can leave one of them alone.
- A lane's edge is smoothed, so it can stray half a cell from the grid, or a little more at a bend.
  Lanes that touch only at a corner are drawn as one. A square with just a lane shows no hints.
- A saved market that can't be read, or that breaks a rule, is refused whole, and the square opens
  empty. The page says so, and the next save keeps the old text aside, under the key "market.unread".
  Not all damage is noticed (see Limits).
- Tabs share one market. A change in another tab drops this tab's Undo history, and any stroke
  that's under way. A tab doesn't save over a market that it hasn't shown. If it has unsaved work,
  it goes on showing that, and says that it can't save. Two tabs' markets are never merged.
- Clear doesn't ask first. Undo brings the market back, until a reload or a change in another tab.
- "Paint for me" stops when you take over, or leave the window.
- Undo goes back 200 changes. If the browser has no room to save, the page says so and goes on.
- The browser asks before you leave in the middle of a stroke, or after a save has failed.

## The code

It's all in site/src. The scripts in test/ drive the built page, and need Node.

| | |
|-|-|
| The rules | ground, figure, market, ways (with lemmas in proofs/), turning, swivel and layers |
| From a hand to figures | gesture, perspective, stroke, row and aisles |
| The state | studio |
| Input | easel, keyboard, commands, brushes, skies and demonstration |
| What's shown | picture, art/, light, shapes, verges, guides, plan, remarks and download |

The page tests paint with hand.tests, and read the picture back with eye.tests. The eye knows a part
of a drawing by its class, so a new part needs a class, and a place in the eye's `Name`.

The page uses Stet's look, icons, dialog, tooltips, shortcuts and extra/undo. It leaves out
extra/zoomable and extra/gestures, since they pan on a drag, and here a drag paints. It leaves out
toasts, since every stroke gets a remark, and one caption does that without covering anything.
