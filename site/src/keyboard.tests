import test_tabs { css, open_tab }
import ./eye { caption, expect_stalls }
import ./hand { open_page, pixel_of, point_to }
import ./helpers { cell }

with test_tabs

test "Space and the arrows lay a row, and Enter dabs" {
  tab = open_tab("/")
  tab.focus(css("#easel"))
  tab.press("space")
  for _ in 0..6 { tab.press("right") }
  tab.press("space")
  expect caption(tab) == "3 stalls opened."

  for _ in 0..8 { tab.press("up") }
  tab.press("enter")
  expect tab.count(css(".talker[data-row='20']")) == 2 and tab.count(css(".stall")) == 9
}

test "the first market in README.md goes as it's shown there" {
  set_time_limit(120s)
  steps: List<(Text, Text)> = [
    ("s space " + "right ".repeat(12) + "space", "5 stalls opened."),
    ("l up up up space " + "left ".repeat(12) + "space", "Lane laid. Turned 5 sellers."),
    ("s up up enter", "Skipped 1 stall to leave a way through."),
    ("w enter", "1 walker set off."),
    ("ctrl+z", "Undone."),
  ]
  tab = open_page()
  for _ in 0..3 { tab.press("tab") }
  expect tab.is_visible(css(".tip"))
  for (keys, expected) in steps {
    for key in keys.words() { tab.press(key) }
    expect caption(tab) == expected
  }
}

test "a letter chooses the brush, and leaving the easel finishes the stroke" {
  tab = open_tab("/")
  tab.focus(css("#easel"))
  for key in ["w", "space", "left", "tab"] { tab.press(key) }
  expect tab.is_checked("Walkers") and caption(tab).contains("set off")
  expect not tab.is_disabled("Undo")
}

test "the keys are listed in a dialog" {
  tab = open_tab("/")
  tab.click("Paint with the keyboard")
  expect tab.is_visible("Paint walkers")
  tab.click("Close")
  expect not tab.is_visible("Paint walkers")
}

test "a nudge of the mouse doesn't drag a stroke that's being made with the keys" {
  tab = open_page()
  tab.press_in(css("#easel"), "space")
  point_to(tab, cell(12, 12))
  for key in ["right", "space"] { tab.press(key) }
  expect caption(tab) == "1 stall opened."
}

test "each arrow moves the brush its own way, as far as the wall" {
  tab = open_tab("/")
  tab.press_in(css("#easel"), "w")
  for key in ["left", "left", "left", "right", "ctrl+right"] { tab.press(key) }
  for _ in 0..14 { tab.press("down") }
  for key in ["up", "enter"] { tab.press(key) }
  expect tab.count(css(".visitor[cx='-2'][cy='-1']")) == 1
}

test "every brush has its letter" {
  tab = open_tab("/")
  tab.focus(css("#easel"))
  for i, label in ["Stalls", "Walkers", "Groups", "Eraser", "Lane", "Sand", "Turn", "By pace"] {
    tab.press(["s", "w", "g", "e", "l", "n", "t", "b"][i])
    expect tab.is_checked(label)
  }
}

test "tabbing to the easel shows where the brush is" {
  tab = open_page()
  expect not tab.is_visible(css(".tip"))
  tab.press_in("Save picture", "tab")
  expect tab.is_visible(css(".tip"))
}

type Mouse = unused | on_the_sand | in_the_sky | gone_again

test "wherever the mouse has been, Enter paints where the brush is seen" {
  tab = open_page()
  tab.press_in("Save picture", "tab")
  for key in ["w", "right"][..each(1, 2)] { tab.press(key) }
  mouse = Mouse.all[each(0..4)]
  if mouse != :unused {
    point_to(tab, cell(9, if mouse == :in_the_sky { 80 } else { 20 }))
  }

  if mouse == :gone_again { tab.hover(css("h1")) }

  expect tab.bounding_boxes(css(".tip")).size == 1
  brush = tab.attribute(css(".tip"), "transform")
  tab.press("enter")
  expect tab.attribute(css(".walker > g"), "transform") == brush
}

test "the brush shows whether it's down" {
  tab = open_tab("/")
  for down in [1, 0] {
    tab.press_in(css("#easel"), "space")
    expect tab.count(css(".tip.down")) == down
  }
}

test "the keys can be looked up in a narrow or zoomed window" {
  tab = open_page()
  tab.resize(640, 400)
  expect tab.is_visible("Paint with the keyboard")
}

test "tabbing past the easel to the skies doesn't stop the demonstration" {
  tab = open_tab("/")
  tab.press_in("Paint for me", "enter")
  for _ in 0..4 { tab.press("tab") }
  expect tab.is_focused("Morning") and tab.is_visible("Stop")
}

test "a resting palm keeps the stroke that was being made with the keys, as a step of its own" {
  set_time_limit(120s)
  tab = open_page()
  for key in ["s", "space"] { tab.press_in(css("#easel"), key) }
  for _ in 0..12 { tab.press("right") }
  palm = pixel_of(tab, cell(-8, 20))
  tab.finger_down(css("#easel"), palm.x, palm.y)
  tab.cancel_touch()

  row = [0, 3, 6, 9, 12].map(column => cell(column, 12))
  expect_stalls(tab, :near, row)
  tab.click("Undo")
  expect tab.count(css(".figure")) == 0
  tab.click("Redo")
  expect_stalls(tab, :near, row)
  tab.reload()
  expect_stalls(tab, :near, row)
}
