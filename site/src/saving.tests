import test_tabs { css, open_tab }
import ./app
import ./hand { dab, open_page }
import ./helpers { cell }

with test_tabs

test "a reload keeps the market, and keeps an Undo too" {
  tab = open_page()
  tab.click("Walkers")
  dab(tab, cell(0, 20))
  dab(tab, cell(5, 10))
  tab.reload()
  expect tab.texts(css("#tally")) == ["0 stalls · 2 visitors"]

  tab.click("Clear")
  tab.click("Undo")
  tab.reload()
  expect tab.texts(css("#tally")) == ["0 stalls · 2 visitors"]
}

test "two tabs paint one market, and neither can undo the other's work" {
  (first, second) = (open_page(), open_page())
  for column, tab in [first, second] {
    tab.click("Walkers")
    dab(tab, cell(column, 10))
  }

  expect first.texts(css("#tally")) == ["0 stalls · 2 visitors"]
  expect first.is_disabled("Undo") and not second.is_disabled("Undo")
}

fn saved_walkers(columns: [Int]) -> Text {
  figures = columns.map(column => `{"kind":"walker","cell":{"row":5,"column":` + "{column}" + `}}`)
  `{"figures":[` + figures.join(",") + `]}`
}

test "a saved market that's damaged, or that breaks a rule, opens as an empty square" {
  tab = open_tab("/")
  tab.store(:local, "market", saved_walkers([1, 2]))
  tab.reload()
  expect tab.count(css(".walker")) == 2

  tab.store(:local, "market", each(saved_walkers([1, 1]), saved_walkers([1, 500]), "nonsense"))
  tab.reload()
  expect tab.texts(css("#tally")) == ["0 stalls · 0 visitors"]
}
