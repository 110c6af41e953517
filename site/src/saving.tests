import test_tabs { css, open_blank_tab, open_tab, role, wait }
import ./app
import ./eye { caption, markup_of, open_market, tally }
import ./figure { Figure, Kind }
import ./hand { dab, dab_with, draw_slowly, flick, open_page, open_with_brush }
import ./helpers { cell, saved_text, stall, talker, walker }

with test_tabs

test "a reload keeps the market, and keeps an Undo too" {
  tab = open_with_brush("Walkers")
  dab(tab, cell(0, 20))
  dab(tab, cell(5, 10))
  tab.reload()
  expect tally(tab) == "0 stalls · 2 visitors"

  tab.click("Clear")
  tab.click("Undo")
  tab.reload()
  expect tally(tab) == "0 stalls · 2 visitors"
}

test "a reload keeps a Redo, an erasing and a Clear" {
  tab = open_with_brush("Walkers")
  for row in [10, 20] { dab(tab, cell(0, row)) }
  tab.click("Undo")
  tab.click("Redo")
  tab.reload()
  expect tally(tab) == "0 stalls · 2 visitors"

  dab_with(tab, "Eraser", cell(0, 10))
  tab.reload()
  expect tally(tab) == "0 stalls · 1 visitor"

  tab.click("Clear")
  tab.reload()
  expect tally(tab) == "0 stalls · 0 visitors"
}

test "a reload brings back the very same picture" {
  tab = open_page()
  draw_slowly(tab, cell(-9, 10), cell(-9, 16))
  flick(tab, cell(6, 10), cell(0, 10))
  dab(tab, cell(5, 25))
  before = markup_of(tab)
  tab.reload()
  expect markup_of(tab) == before and tab.count(css(".stall.facing-right")) == 9
}

test "when the browser has no room, painting goes on, and the next save catches up" {
  tab = open_tab("/")
  tab.focus(css("#easel"))
  tab.set_storage_full(true)
  for key in ["w", "enter", "right"] { tab.press(key) }
  expect tab.count(css(".walker")) == 1 and tab.stored(:unsent, "market") is none
  expect tab.has_text(role(:alert), "couldn't be saved")

  tab.set_storage_full(false)
  tab.press("enter")
  tab.reload()
  expect tab.count(css(".walker")) == 2
}

test "two tabs paint one market, and neither can undo the other's work" {
  (first, second) = (open_page(), open_page())
  for column, tab in [first, second] { dab_with(tab, "Walkers", cell(column, 10)) }

  expect tally(first) == "0 stalls · 2 visitors"
  expect first.is_disabled("Undo") and not second.is_disabled("Undo")
}

fn saved_walkers(columns: [Int]) -> Text {
  figures = columns.map(column => `{"kind":"walker","cell":{"row":5,"column":` + "{column}" + `}}`)
  `{"figures":[` + figures.join(",") + `]}`
}

test "a saved market that's damaged, or that breaks a rule, opens as an empty square" {
  tab = open_tab("/")
  tab.store(:unsent, "market", saved_walkers([1, 2]))
  tab.reload()
  expect tab.count(css(".walker")) == 2

  tab.store(:unsent, "market", each(saved_walkers([1, 1]), saved_walkers([1, 500]), "nonsense"))
  tab.reload()
  expect tally(tab) == "0 stalls · 0 visitors"
}

test "a saved market that cuts off a stall or a gate, or overhangs a wall, opens as an empty square" {
  tab = open_market([stall(0, 5), each(walker(0, 3), walker(22, 19), stall(17, 4))])
  expect tally(tab) == "0 stalls · 0 visitors"
  expect tally(open_market([stall(0, 5), walker(1, 3)])) == "1 stall · 1 visitor"
}

test "a saved number that's too large for the browser does no harm" {
  tab = open_tab("/")
  tab.store(:unsent, "market", saved_walkers([Int.max_value()]))
  tab.reload()
  tab.press_in(css("#easel"), "enter")
  tab.reload()
  expect tab.count(css(".walker")) == 0 and tab.count(css(".talker")) >= 2
}

test "a tab whose save has failed doesn't go on to save over another tab's market" {
  (first, second) = (open_tab("/"), open_tab("/"))
  first.set_storage_full(true)
  for key in ["w", "enter", "right"] { first.press_in(css("#easel"), key) }
  first.set_storage_full(false)
  for key in ["s", "enter"] { second.press_in(css("#easel"), key) }
  first.press_in(css("#easel"), "enter")
  second.reload()
  expect second.count(css(".pitch")) == 1
  expect first.count(css(".walker")) == 2 and first.has_text(role(:alert), "couldn't be saved")
  expect caption(first).contains("another tab has saved a different one")
}

type Lapse = failed_save | missed_news

test "whatever a tab does, it never saves over a market that it hasn't shown" {
  tab = open_tab("/")
  for key in ["w", "enter", "right", "enter", "right"] { tab.press_in(css("#easel"), key) }
  lapse = each(Lapse.failed_save, Lapse.missed_news)
  tab.set_storage_full(lapse == :failed_save)
  tab.click("Undo")
  tab.set_storage_full(false)

  theirs = saved_text([stall(8, 5)])
  tab.store(:unsent, "market", theirs, is_heard: lapse != :missed_news)
  tab.press_in(each(css("#easel"), "Undo", "Redo", "Clear"), "enter")
  expect tab.stored(:unsent, "market") == theirs
  if lapse == :missed_news { expect tally(tab) == "1 stall · 0 visitors" }
}

// A test can't kill the browser. Of the areas of storage, only :unsent outlasts that.
test "the market is kept where it outlasts a crash" {
  tab = open_tab("/")
  for key in ["w", "enter"] { tab.press_in(css("#easel"), key) }
  expect (tab.stored(:unsent, "market") else "").contains("walker")
}

test "a market that an earlier version saved is carried on, and stays gone once it's cleared" {
  tab = open_blank_tab()
  tab.store(:local, "market", saved_walkers([1, 2]))
  tab.visit("/")
  is_cleared = each(false, true)
  if is_cleared {
    tab.click("Clear")
  } else {
    for key in ["w", "enter"] { tab.press_in(css("#easel"), key) }
  }

  tab.reload()
  expect tab.count(css(".walker")) == if is_cleared { 0 } else { 3 }
}

test "one figure in the wrong place doesn't cost the whole saved market" {
  figures: List<Figure> = [stall(0, 5), stall(6, 5), walker(0, 3)]
  tab = open_market(figures)
  tab.press_in(css("#easel"), "enter")
  expect tab.stored(:unsent, "market.unread") == saved_text(figures)
}

// These lie close together at the main gate, so that they often overlap or block a way.
type Near = Int where 0 <= it <= 4
type Spots = List<(Kind, Near, Near)> where it.size <= 4

fn expect_shown_or_kept(text: Str, figures: Int) {
  tab = open_tab("/")
  tab.store(:unsent, "market", text)
  tab.reload()
  is_shown = tab.count(css(".pitch, .visitor")) == figures
  expect caption(tab).contains("couldn't be opened") == not is_shown
  tab.press_in(css("#easel"), "enter")
  expect is_shown or tab.stored(:unsent, "market.unread") == text
}

test "a saved market is shown whole, or else the page says so and keeps a copy" (spots: Spots) {
  figures = spots.map(((kind, column, row)) => Figure { kind, cell: cell(column, row) })
  expect_shown_or_kept(saved_text(figures), figures.size)
}

test "the page says so and keeps a copy if the saved text is damaged" {
  expect_shown_or_kept(each("nonsense", saved_walkers([500])), 1)
}

test "the browser asks before a reload takes a stroke that's under way, or that wasn't saved" {
  tab = open_tab("/")
  (is_full, is_lifted) = (each(false, true), each(false, true))
  tab.set_storage_full(is_full)
  for key in ["space", "right", "right", "right"] { tab.press_in(css("#easel"), key) }
  if is_lifted { tab.press("space") }
  tab.reload()
  is_kept = is_lifted and not is_full
  expect tab.count(css(".pitch")) == if is_kept { 2 } else { 0 }
  expect tab.browser_messages().has("Leave site?") == not is_kept
}

test "whatever a tab was doing, it saves nothing more once it's been left" {
  set_time_limit(120s)
  tab = open_tab("/")
  tab.press_in(each("Paint for me", css("#easel")), each("space", "enter"))
  tab.hide()
  on_leaving = tab.stored(:unsent, "market")
  wait(20s)
  expect tab.stored(:unsent, "market") == on_leaving
}

test "a market that was saved before there were lanes opens as it was" {
  tab = open_tab("/")
  text = `{"figures":[{"kind":"stall","cell":{"column":0,"row":10},"facing":"near","look":0}]}`
  tab.store(:unsent, "market", text)
  tab.reload()
  for key in ["w", "enter", "ctrl+z"] { tab.press_in(css("#easel"), key) }
  expect tab.stored(:unsent, "market") == saved_text([stall(0, 10)])
}

test "loading turns nobody to a lane behind them, and the next save keeps it" {
  tab = open_market([stall(0, 10)], lanes: [cell(0, 12)])
  expect tab.count(css(".stall.facing-near")) == 3
  for key in ["w", "enter", "ctrl+z"] { tab.press_in(css("#easel"), key) }
  expect caption(tab) == "Undone."
  expect tab.stored(:unsent, "market") == saved_text([stall(0, 10)], lanes: [cell(0, 12)])
}

test "a saved market is refused whole for a lane under a stall or a talker, or outside the square" {
  figures: List<Figure> = [stall(0, 10), talker(5, 5)]
  lane = each(cell(1, 11), cell(5, 5), cell(17, 0), cell(0, -1), cell(0, 42))
  tab = open_market(figures, lanes: [cell(0, 20), lane])
  expect tally(tab) == "0 stalls · 0 visitors" and tab.is_disabled("Clear")
  expect caption(tab).contains("couldn't be opened")
  tab.press_in(css("#easel"), "enter")
  expect tab.stored(:unsent, "market.unread") == saved_text(figures, lanes: [cell(0, 20), lane])
}

test "a saved lane whose number is too large for the browser does no harm" {
  text = `{"lanes":[{"row":5,"column":` + each("9223372036854775807", "9007199254740991") + `}]}`
  expect_shown_or_kept(text, 1)
}

test "Clear removes lanes, even when there's nothing else" {
  tab = open_market([], lanes: [cell(0, 12)])
  expect tab.count(css(".hints")) == 0
  tab.click("Clear")
  expect tab.is_disabled("Clear") and tab.count(css(".hints")) == 1
  tab.click("Undo")
  tab.reload()
  expect not tab.is_disabled("Clear")
}
