# Brush In Market Day

Sweep a brush across the empty square in front of the Great Mosque of Djenné, and Monday's market
fills it, in perspective and in flat colors.

- **A slow stroke** lays a row of stalls. Shoppers come when you lift the brush.
- **A quick stroke** sends a stream of walkers, with the odd goat.
- **A dab** makes a chatting group.

There's also a brush for each that ignores your pace, an eraser, Undo, three skies, and a plan that
shows the ways through. "Paint for me" shows how it's done, and "Save picture" downloads an SVG.
With the keyboard, the arrows move the brush, Space puts it down or lifts it, and Enter dabs. The
market is kept in your browser.

    stet run --watch                  # serves the page
    stet prove --thorough             # proves the rules
    stet test --thorough --scripts    # runs the tests, some of them in Chromium

It's written in Stet, whose pages are experimental. It has only been tried in Chromium. Painting
gets less smooth past about 500 figures, which is some three times a busy market.

## The rules, which are proved

The ground is a grid. A person takes one cell, and a stall takes three by three. The four entrances
are the main gate, a gate on each side, and the mosque's steps.

1. **No two footprints share a cell,** and none leaves the square.
2. **There's always a way through.** From every entrance, a walk over empty cells leads to the front
   of every stall, and the main gate is joined to the other entrances. The market skips a figure
   exactly when it would break this rule or the first.
3. **Nearer figures come later in the order of drawing,** which has every figure in each row that it
   stands in, and nothing else.

The first two are claims on the type `Market`, so they also hold after erasing, undoing and loading.

## What's only tested

- The size of a footprint, the shape of the square, and which cell is a stall's front. The claims
  use the code's own definitions of these.
- That the page draws in the proved order, and that figures in one row overlap the same way
  whichever was painted first.
- Perspective, telling the paces apart, which figures a stroke proposes, and which way sellers face.
- The green lines that show the ways, the plan, the captions, Undo, the keys, saving and downloading.

The drawings themselves were checked by eye.

## Where the brief was silent

- People block a way just as stalls do, so a person can be skipped too. So is a stall that couldn't
  be reached itself. Nobody squeezes diagonally between two corners.
- A stroke is quick from about 450 screen pixels a second. Its first moments decide, and it then
  stays what it is. One that's interrupted, or dropped with Escape, leaves nothing.
- A stall faces across its row. It prefers the front of another stall, then passing walkers and open
  ground. Once it's open, it doesn't turn.
- A saved market that's damaged, or that breaks a rule, opens as an empty square.
- Tabs share one market. A change in another tab drops this tab's Undo history.

## The code

It's all in site/src.

| | |
|-|-|
| The rules | ground, figure, market, ways (with lemmas in proofs/) and layers |
| From a hand to figures | gesture, perspective, stroke and aisles |
| The state | studio |
| Input | easel, keyboard, commands, brushes, skies and demonstration |
| What's shown | picture, art/, light, shapes, guides, plan, remarks and download |

The page uses Stet's look, icons, dialog, tooltips, shortcuts and extra/undo. It leaves out
extra/zoomable and extra/gestures, since they pan on a drag, and here a drag paints. It leaves out
toasts, since every stroke gets a remark, and one caption does that without covering anything.
