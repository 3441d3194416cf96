import test_tabs { css, open_tab, wait }
import ./playing { deals_that_are, settle_first_deal, slip }
import ./rules/haggle { Story }

with test_tabs

test "the ledger shows what survives of each deal, under the right two names" {
  tab = open_tab("/")
  expect tab.texts(css("thead b")) == ["Mira", "Otto", "Suki", "Tariq"]
  expect tab.texts(css("tbody th b")) == ["Ada", "Bram", "Cleo", "Dov"]
  expect tab.texts(css("tbody tr:nth-child(3) td:nth-child(3) .offer.seller"))
    == ["51", "50", "45", ""]
  expect tab.attribute(css("#slip-9"), "aria-label") == "Cleo and Otto, open"
  expect slip(tab, 9) == "51 38 50 39 45 44 _"
  expect slip(tab, 3) == "58 43 _ 44 _ 46 _"
}

test "the page starts at the one deal that's open" {
  tab = open_tab("/")
  expect deals_that_are(tab, "open") == [9]
  expect tab.attribute(css("#slip-9"), "aria-current") == "true"
}

test "an apprentice has six habits to choose from, with the rounding shown" {
  tab = open_tab("/")
  expect tab.texts(css(".cards h3"))
    == ["Two coins", "Four coins", "Half the gap", "Mirror", "Warming up", "Round fives"]
  expect tab.texts(css("#habit-half p")) == ["Gives up half the gap, rounded up."]
}

test "the help opens and closes, and its example is a true deal" {
  tab = open_tab("/")
  tab.click("How to play")
  example = Story { seller: :half, buyer: :four, ask: 41, bid: 20 }
  expect tab.texts(css(".example b")) == example.offers().map(offer => "{offer}")
  expect tab.has_text(css("figcaption"), "so the price is {example.price()}.")
  tab.press("escape")
  expect tab.count(css("dialog")) == 0 and tab.is_focused("How to play")
}

test "nothing spills sideways, from a small phone to a laptop" {
  set_time_limit(120s)

  tab = open_tab("/?level=auditor&number=1")
  for _ in 0..5 { tab.click("Hint") }
  tab.click("Shake on it")
  expect tab.count(css(".seal")) == 2
  for width in [340, 390, 768, 1024, 1366] {
    tab.resize(width, 800)
    expect not tab.overflows_horizontally(css("html"))
    expect not tab.overflows_horizontally(css(".pickers"))
  }
}

test "on a phone, tapping a slip brings its whole deal into view" {
  tab = open_tab("/")
  tab.resize(390, 800)
  tab.click("Ada and Mira, locked")
  wait(1s)
  panel = tab.bounding_box(css("#deal"))
  expect panel.y >= 0.0 and panel.y + panel.height <= 801.0
}

test "random clicking and typing never breaks the page" {
  set_time_limit(3m)

  tab = open_tab("/")
  settle_first_deal(tab)
  tab.run_random_steps(100)
  expect tab.count(css("#board .slip")) == 16
}
