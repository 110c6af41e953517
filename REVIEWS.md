# Reviews

## 2027-01-08, after the Turn brush (1e82720)

Two bugs, both in how the pointer is read. Cells are (column, row).

### What was tried

All of it was on the built page, in Chromium, with scripted mouse, touch and keys.

- About 10,000 random steps with every brush but By pace, and Undo, Redo and reloads. Turn, Lane,
  Sand and the eraser matched a model written for this review, and the drawing order held.
- The sides of 207 new stalls, the green ways, and the same figures loaded in another order.
- Two tabs, a frozen tab, full storage, damaged saves, and a killed browser. A kill in the same
  instant as a turn lost that turn, and one a tenth of a second later lost nothing.
- 1,805 figures, ragged lanes, 205 changes against Undo's 200, and Save picture.

None of the proved rules was seen to fail.

### Bugs

**1. Undo with the pointer held still takes back the previous change, which is then lost for good.**

- Input: with Stalls, dab at (0, 10) and then at (8, 10). Choose Turn. Press the mouse on (0, 10)
  and hold it still. Press Ctrl+Z, and let go.
- Right answer: both stalls stay, and face near. README.md says "Escape and Undo drop a stroke too,
  and Redo is ignored during one." The page does drop the stroke if the mouse has first moved six
  cells, if the brush was put down with Space, or if the key is Escape.
- What it did: Ctrl+Z removed the stall at (8, 10). Letting go turned the one at (0, 10) all the
  same, and Redo was then disabled, so nothing brings back the lost stall with its wares and colors.
  Dabs with By pace and Lane lose it too. Redo isn't ignored during such a press, either.

**2. A short stroke of Lane or the eraser acts only where it began, and how short depends on pace.**

- Input: in a window of 1440 by 900, flick Lane from (0, 33) to (0, 39), which is 23 pixels.
- Right answer: 27 cells of lane, in rows 32 to 40, as the same stroke lays at 100 ms a cell.
  README.md says that Lane takes "every cell of the square within one cell of its path", and the
  ticket for lanes says that it ignores pace.
- What it did: it laid 9 cells, in rows 32 to 34, and said "Lane laid." With a walker on each cell
  of that path, a flick of the eraser takes two of the seven, and a slow stroke takes them all.
- It's worse on a phone 390 pixels wide. A flick from (0, 25) to (0, 41), two fifths of the square's
  depth, laid 9 cells of 54. Even a slow stroke from (0, 30) to (0, 41) laid 9 of 39.

### For the owner to decide

Each of these was seen, and may be as you want it.

- **Should one passer-by keep a stall from facing the street?** With a lane up column 0, a stall at
  (4, 10) and a walker at (2, 10), Turn goes far, right, near, and never left. With walkers at all
  three other sides, it says "That stall has no other side to face." Neither caption mentions a
  person. README.md has this rule, but the ticket names only walls and stalls.
- **Is a stall at one end of the counter "at the counter"?** Only the middle counts. A stall at
  (0, 10) with no shoppers turns left, though one at (-3, 12) then stands against its counter's end.
- **Should a stall take over a stray shopper?** The eraser can take a stall and leave its shopper.
  If one stands at (-2, 11) facing right, and a stall at (0, 10) faces near, four turns carry them
  to (-1, 8). So a whole circle doesn't bring back the same picture.

## 2027-01-08, a second look (e51ba43)

Four more bugs, of which the first matters most. The code hasn't changed, so the two above are still
open.

### What was tried

The built page again, in Chromium with scripted input, where the review above didn't look.

- By pace, at nine speeds, four lengths and three rates of events, and on a slowed processor.
- 624 straight rows of stalls at every slant, and slanting rows beside lanes and streams.
- About 10,000 random steps that mixed the mouse, three fingers, the keys, "Paint for me" and
  resizing. After every 60, rules 1, 2 and 8 held, and a reload drew the same picture and plan.
- Scribbles of 1,800 moves over a busy market, and the edges of 231 patchworks of lane and sand.
- The keys with other controls in focus, the Back button, a second tab after Clear, blocked storage,
  a second damaged save, and a damaged save with no room to keep it aside.
- The downloaded SVG opened by itself, dark mode and high contrast.

None of the proved rules was seen to fail.

### Bugs

**1. On a slant, a wobble of one cell turns the rest of a row's sellers round.**

- Input: on an empty square, draw Stalls from (-15, 10) to (15, 30), a cell at a time, but pass
  through (-12, 11) in place of (-12, 12).
- Right answer: all eleven face near, as they do without the wobble. README.md says "a wobble of a
  cell to either side turns nobody", and the ticket about the passer-by wanted a row to "face the
  same aisle".
- What it did: two face near. The third opens at (-11, 13), with the second at its near counter, and
  faces far. So do the other eight, with their backs to the sketcher. Of 54 such wobbles along this
  line, 18 split the row.
- It needs no wobble. In a window of 1440 by 900, a dead straight stroke of By pace from (9, 13) to
  (-22, 33), at 200 pixels a second, gave five that face near and then eight that face far. Of 256
  straight rows at 30 to 70 degrees on the plan, 32 had sellers facing both sides of the row. Some
  go back and forth, as in near, left, near, left. No row at another slant did.

**2. A resting palm throws away a stroke that's being made with the keys.**

- Input: on a touch screen, focus the picture, and press S, Space and the right arrow twelve times.
  Five stalls show. Then touch the picture, and have the browser cancel that touch.
- Right answer: the five stay. README.md drops only "an interrupted pointer stroke", and this
  pointer had painted nothing. A touch that ends normally does keep them.
- What it did: all five vanished, the caption said nothing, and neither Undo nor Redo has them.

**3. The saved picture spills out of its frame when it's opened in a browser.**

- Input: press "Save picture", and open the file in a window wider than 8 by 5, such as 1920 by 940.
- Right answer: the picture as the page shows it, with straight edges.
- What it did: houses and the side walls stick out about 25 pixels past the sky and the sand on both
  sides, onto the white margin.

**4. A save with a damaged field name opens wrong, and the page doesn't say so.**

- Input: in the saved text of a market with a stall that faces left and a lane, change `figures` to
  `figurez`, and reload. It takes an edit by hand, so few will meet it.
- Right answer: README.md says that a damaged market is refused whole, that the page says so, and
  that the text is kept under "market.unread".
- What it did: it opened with no figures, and the usual welcome. Damage to `lanes` drops the lanes,
  and damage to `facing` turns the stall to near. The text isn't lost, but the next save keeps it
  under "market.replaced", which README.md doesn't mention.

### For the owner to decide

- **Should a brush's letter take effect in the middle of a stroke?** Put the eraser down with Space,
  press S, and move over a stall. The picker shows Stalls, and the stall is rubbed out.
- **Should the brush lift when no button is down?** If the page never hears the mouse's release, a
  hovering eraser goes on erasing, and it took a row of seven. The script left the release out, as a
  context menu might. Letting go of the left button while the middle is held also goes on painting.
- **Is the band between slow and quick too wide?** README.md has slow "up to about 400" pixels a
  second. At 350, a stroke of 30 pixels sent walkers. So did three long strokes of four over a busy
  market, with the processor slowed four times.
- **Should high contrast show which brush is chosen?** With forced colors, all eight brushes look
  alike, and so do the three skies.
