import test_tabs { BrowserTab }
import ./eye { Name, look_at, markup_of, open_market }
import ./figure { Figure }
import ./ground { entrances }
import ./helpers { crowd, saved_text, stall, walker }

with test_tabs

type Pass = backdrop | lanes | shadows | mats | sides | upright | foreground

table pass_of(name: Name) -> Pass {
  :scenery   => :backdrop
  :lanes     => :lanes
  :shadow    => :shadows
  :mat       => :mats
  :side_wall => :sides
  :wall      => :foreground
  else       => :upright
}

test "what lies flat covers only the ground, and the near wall covers everyone" {
  things = look_at(open_market(crowd(1).figures, lanes: entrances))
  expect Name.all.all(name => things.any(thing => thing.name == name))

  var passes = List<Pass>()
  for thing in things {
    if passes.last() != pass_of(thing.name) { passes.push(pass_of(thing.name)) }
  }

  // Lanes lie on the sand, and under the houses and the mosque.
  expect passes
    == [Pass.backdrop, :lanes, :backdrop, :shadows, :mats, :sides, :upright, :foreground]
}

test "no person, heap, pole or roof is drawn over one that stands nearer" {
  things = look_at(open_market(crowd(each(1, 2)).figures))
  upright = things.filter(thing => pass_of(thing.name) == :upright)
  for i in 1..upright.size {
    expect upright[i].nearest_row() <= upright[i - 1].nearest_row()
  }
}

test "a roof covers its poles and all that stands under it" {
  figures = crowd(1).figures
  things = look_at(open_market(figures))
  for stall in figures.filter(figure => figure.kind == :stall) {
    names = things.filter(it => it.feet.any(foot => stall.covers(foot))).map(it => it.name)
    if names.find(:roof) is some(first) { expect names[first..].all(name => name == :roof) }
    expect names.has(:roof) == names.has(:poles)
  }
}

fn upright_markup(tab: BrowserTab) -> Text {
  markup_of(tab).cut_text(`<g class="figure `).1 else panic("there's no figure in the picture")
}

test "the figures look the same, whatever order they were painted in" {
  figures = crowd(1).figures
  backward = open_market(figures.reversed(), browser: "another")
  expect upright_markup(open_market(figures)) == upright_markup(backward)
}

test "a figure that takes another's cell keeps nothing of its drawing" {
  tab = open_market([stall(0, 10), walker(5, 10), stall(-6, 20), walker(9, 30)])
  others: List<Figure> = [
    Figure { ..stall(0, 10, facing: :left), look: 7 },
    stall(5, 10),
    stall(-6, 21),
    Figure { ..walker(9, 30), facing: :right, look: 3 },
  ]

  tab.store(:unsent, "market", saved_text(others))
  expect markup_of(tab) == markup_of(open_market(others, browser: "another"))
}

test "a shadow by the side gate doesn't cover the gatepost" {
  (_, after_post) = markup_of(open_market([stall(20, 16)])).cut_text(`class="gatepost"`)
  expect after_post?.contains(`class="shadow"`) == false
}

test "a parasol is behind its own seller" {
  things = look_at(open_market(crowd(1).figures))
  for i, parasol in things {
    if parasol.name != :parasol { continue }
    expect things[i..].any(it => it.name == :person and it.spot == parasol.spot)
  }
}
