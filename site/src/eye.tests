// An eye for the page tests, which reads the picture back. A class says only what a thing is. Where
// it stands is worked out from its transforms and outlines, as a browser would.
import html { Tag }
import test_tabs { BrowserTab, css, open_blank_tab }
import ./figure { Figure }
import ./ground { Cell, Side }
import ./helpers { saved_text, whole_square }
import ./perspective { cell_under, middle_of }
import ./shapes { Point }

// A shape that has none of these classes, and isn't inside one, counts as scenery.
pub type Name =
  | scenery
  | lanes
  | shadow
  | mat
  | side_wall
  | poles
  | roof
  | parasol
  | bench
  | goods
  | sack
  | person
  | goat
  | wall

// `feet` are the cells where it touches the ground. A roof's are those of the poles that it's on.
// `spot` is where it has been stood, and at what scale.
pub data Thing {
  name: Name,
  feet: List<Cell> = [],
  outline: List<Point> = [],
  spot: Frame = Frame {},
  is_mirrored: Bool = false,
  details: List<Tag> = [],
}

pub fn Thing.nearest_row(self) -> Int {
  @feet.map(foot => foot.row).min() else panic("a {@name.name} stands on nothing")
}

// Which way a person or a goat is seen to be turned. From behind, a head shows its hair. In profile
// it has a second outline, for the nose, which points right unless the drawing is mirrored.
pub fn Thing.facing(self) -> Side {
  if @details.any(tag => tag.get("class") == "hair") { return :far }
  head = @details.first_where(tag => tag.get("class") == "head")
  if head is some(tag) and not (tag.get("d") else "").contains("ZM") { return :near }
  if @is_mirrored { :left } else { :right }
}

pub fn open_market(
  figures: List<Figure>,
  lanes: List<Cell> = [],
  browser: Str = "tab",
) -> BrowserTab {
  tab = open_blank_tab(browser: browser)
  tab.set_reduced_motion(true)  // Otherwise a figure might be measured as it drops in.
  tab.visit("/")
  tab.store(:unsent, "market", saved_text(figures, lanes: lanes))
  tab.reload()
  tab
}

pub fn caption(tab: BrowserTab) -> Text { only_text(tab, "#remark") }

pub fn tally(tab: BrowserTab) -> Text { only_text(tab, "#tally") }

fn only_text(tab: BrowserTab, selector: Str) -> Text {
  [text] = tab.texts(css(selector)) else panic("there should be one {selector}")
  text
}

// These are all the stalls that face this way. The picture draws each in three rows, and the plan
// shows its column.
pub fn expect_stalls(tab: BrowserTab, facing: Side, middles: [Cell]) {
  expect tab.count(css(".stall.facing-{facing.name}")) == 3 * middles.size
  for middle in middles {
    (x, y) = (F64(middle.column) - 1.25, F64(-middle.row) - 1.25)
    expect tab.count(css(".pitch[x='{x}'][y='{y}']")) == 1
    expect tab.count(css(".stall.facing-{facing.name}[data-row='{middle.row}']"))
      == middles.count(other => other.row == middle.row)
  }
}

// The saved file is the markup that's on the page.
pub fn markup_of(tab: BrowserTab) -> Text {
  tab.click("Save picture")
  (tab.downloads().last() else panic("nothing was saved")).body.utf8_lossy()
}

// The edges of a drawing, in the picture's own units.
pub data Extent { left: F64, top: F64, right: F64, bottom: F64 }

// How the browser lays out each match, in the order that they're drawn.
pub fn measure(tab: BrowserTab, selector: Str) -> List<Extent> {
  picture = tab.bounding_box(css("#picture"))
  zoom = picture.width / perspective.width
  tab.bounding_boxes(css(selector)).map(box => Extent {
    left: (box.x - picture.x) / zoom,
    top: (box.y - picture.y) / zoom,
    right: (box.x + box.width - picture.x) / zoom,
    bottom: (box.y + box.height - picture.y) / zoom,
  })
}

// Everything in the picture, in the order that it's drawn.
pub fn look_at(tab: BrowserTab) -> List<Thing> {
  var things = List<Thing>(), open = List<Tag>()
  for token in html.tokens(markup_of(tab)) {
    if token is :end(_) { _ = open.pop() }
    :start(tag) = token else continue
    is_detail = open.any(outer => name_of(outer) is not none)
    open.push(tag)
    if is_detail {
      things[things.size - 1].details.push(tag)
    } else if name_of(tag) is some(name) {
      things.push(read_thing(name, open))
    }

    if tag.is_self_closing { _ = open.pop() }
  }

  poles = things.filter(thing => thing.name == :poles)
  for edit thing in things {
    if thing.name != :roof { continue }
    thing.feet = poles.filter(pair => holds_up(pair, thing)).flat_map(pair => pair.feet)
  }

  things
}

fn name_of(tag: Tag) -> Name? {
  name = Name.from_name(tag.get("class") else "")
  if name is none and tag.name is not "svg" | "g" { Name.scenery } else { name }
}

// `tags` go from the picture's own to the thing's.
fn read_thing(name: Name, tags: [Tag]) -> Thing {
  if name is :scenery | :lanes | :side_wall | :wall { return Thing { name } }

  (tag, frame) = (tags[tags.size - 1], frame_of(tags))

  // A visitor's shadow is stood by its own transform, and anything else by those around it.
  spot = if name == :shadow { frame } else { frame_of(tags[..tags.size - 1]) }
  is_projected = tag.name == "path" and name is :shadow | :mat | :poles | :roof
  points = if is_projected { corners(tag.get("d") else "") } else { [Point { x: 0.0, y: 0.0 }] }
  outline = points.map(point => frame.locate(point))

  feet: List<Point> = match name {
    :poles => [outline[0], outline[2]]  // Each is drawn from its foot to its top.
    :goods => [spot.origin]             // Their own transform lifts them onto a bench.
    else => outline
  }

  Thing { name, feet: feet.map(cell_under), outline, spot, is_mirrored: frame.across < 0.0 }
}

// Whether the roof has a corner at the top of both poles. It overhangs them by a few pixels.
fn holds_up(poles: Thing, roof: Thing) -> Bool {
  reach = (poles.outline[3].x - poles.outline[1].x) / 6.0
  [poles.outline[1], poles.outline[3]].all(
    top => roof.outline.any(corner => corner.y == top.y and (corner.x - top.x).abs() < reach)
  )
}

// Where a drawing's origin is in the picture, and how much it's stretched across and upward.
pub data Frame { origin: Point = Point { x: 0.0, y: 0.0 }, across: F64 = 1.0, up: F64 = 1.0 }

fn Frame.locate(self, point: Point) -> Point {
  @origin + Point { x: point.x * @across, y: point.y * @up }
}

fn frame_of(tags: [Tag]) -> Frame {
  var frame = Frame {}
  for tag in tags {
    for step in (tag.get("transform") else "").split(')') {
      (verb, some(arguments)) = step.trim().cut('(') else continue
      by = numbers(arguments)
      match verb {
        "translate" => frame.origin = frame.locate(Point { x: by[0], y: by[1] })
        "scale" => frame = Frame {
          ..frame,
          across: frame.across * by[0],
          up: frame.up * by[by.size - 1],
        }
        "rotate" => {}  // A parasol leans, which doesn't move its foot.
        else => panic("the eye can't follow this transform")
      }
    }
  }

  frame
}

// The cells whose middles are painted as lane, row by row.
pub fn lanes_in_picture(tab: BrowserTab) -> List<Cell> {
  if tab.count(css("#picture .earth")) == 0 { return [] }
  loops = lines_of(tab.attribute(css("#picture .earth"), "d"))
  whole_square().filter(cell => is_filled(loops, middle_of(cell)))
}

pub fn lanes_in_plan(tab: BrowserTab, among: [Cell] = whole_square()) -> List<Cell> {
  loops = lines_of(tab.attribute(css(".plan .lanes"), "d"))
  among.filter(cell => is_filled(loops, Point { x: F64(cell.column), y: F64(-cell.row) }))
}

// A browser fills a point if the loops wind round it.
pub fn is_filled(loops: [List<Point>], point: Point) -> Bool {
  var winding = 0
  for points in loops {
    for i, from in points {
      to = points[(i + 1) % points.size]
      if (from.y <= point.y) == (to.y <= point.y) { continue }
      crossing = from.x + (to.x - from.x) * (point.y - from.y) / (to.y - from.y)
      if crossing > point.x {
        winding += if to.y > from.y { 1 } else { -1 }
      }
    }
  }

  winding != 0
}

pub fn lines_of(path: Text?) -> List<List<Point>> {
  (path else "").split('M').list()[1..].map(line => corners(line))
}

// The points of a path that's made of straight lines.
pub fn corners(path: Str) -> List<Point> {
  flat = numbers(path.replace("M", " ").replace("L", " ").replace("Z", " "))
  List.filled_by(flat.size / 2, i => Point { x: flat[2 * i], y: flat[2 * i + 1] })
}

fn numbers(text: Str) -> List<F64> {
  text.words().list().map(word => word.to_float() else panic("that isn't a number"))
}
