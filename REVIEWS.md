# Reviews

## 2027-01-08, after the Turn brush (1e82720)

Two bugs, both in how the pointer is read. Cells are (column, row).

### What was tried

All of it was on the built page, in Chromium, with scripted mouse, touch and keys.

- About 10,000 random steps with every brush but By pace, and Undo, Redo and reloads. Turn, Lane,
  Sand and the eraser matched a model written for this review, and the drawing order held.
- The sides of 207 new stalls, the green ways, and the same figures loaded in another order.
- Two tabs, a frozen tab, full storage, damaged saves, and a killed browser. A kill in the same
  instant as a turn lost that turn, and one a tenth of a second later lost nothing.
- 1,805 figures, ragged lanes, 205 changes against Undo's 200, and Save picture.

None of the proved rules was seen to fail.

### Bugs

**1. Undo with the pointer held still takes back the previous change, which is then lost for good.**

- Input: with Stalls, dab at (0, 10) and then at (8, 10). Choose Turn. Press the mouse on (0, 10)
  and hold it still. Press Ctrl+Z, and let go.
- Right answer: both stalls stay, and face near. README.md says "Escape and Undo drop a stroke too,
  and Redo is ignored during one." The page does drop the stroke if the mouse has first moved six
  cells, if the brush was put down with Space, or if the key is Escape.
- What it did: Ctrl+Z removed the stall at (8, 10). Letting go turned the one at (0, 10) all the
  same, and Redo was then disabled, so nothing brings back the lost stall with its wares and colors.
  Dabs with By pace and Lane lose it too. Redo isn't ignored during such a press, either.

**2. A short stroke of Lane or the eraser acts only where it began, and how short depends on pace.**

- Input: in a window of 1440 by 900, flick Lane from (0, 33) to (0, 39), which is 23 pixels.
- Right answer: 27 cells of lane, in rows 32 to 40, as the same stroke lays at 100 ms a cell.
  README.md says that Lane takes "every cell of the square within one cell of its path", and the
  ticket for lanes says that it ignores pace.
- What it did: it laid 9 cells, in rows 32 to 34, and said "Lane laid." With a walker on each cell
  of that path, a flick of the eraser takes two of the seven, and a slow stroke takes them all.
- It's worse on a phone 390 pixels wide. A flick from (0, 25) to (0, 41), two fifths of the square's
  depth, laid 9 cells of 54. Even a slow stroke from (0, 30) to (0, 41) laid 9 of 39.

### For the owner to decide

Each of these was seen, and may be as you want it.

- **Should one passer-by keep a stall from facing the street?** With a lane up column 0, a stall at
  (4, 10) and a walker at (2, 10), Turn goes far, right, near, and never left. With walkers at all
  three other sides, it says "That stall has no other side to face." Neither caption mentions a
  person. README.md has this rule, but the ticket names only walls and stalls.
- **Is a stall at one end of the counter "at the counter"?** Only the middle counts. A stall at
  (0, 10) with no shoppers turns left, though one at (-3, 12) then stands against its counter's end.
- **Should a stall take over a stray shopper?** The eraser can take a stall and leave its shopper.
  If one stands at (-2, 11) facing right, and a stall at (0, 10) faces near, four turns carry them
  to (-1, 8). So a whole circle doesn't bring back the same picture.
