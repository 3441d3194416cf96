import test_tabs { BrowserTab, css, open_tab, wait }
import ../playing { deals_that_are, finished_save, is_within, pick, slip, store_save, window_of }

with test_tabs

// These were worked out apart from this program, from the habits and the openings.
const offers = [
  "64 34 49 35 42 37 39 40", "50 30 45 31 40 33 35 36", "26 20 23 21 22 23", "58 43 50 44 47 46 46",
  "35 19 27 20 23 22 22", "62 46 60 47 55 49 50 52", "31 24 28 25 27 27", "63 47 55 48 51 50 50",
  "39 34 36 37", "51 38 50 39 45 44 40", "48 37 45 40 42 43", "47 38 42 43",
  "27 12 19 16 17 20", "35 17 30 21 25 25", "46 31 43 35 39 39", "55 40 47 44 45 48",
]

const habits = [
  ("Mira", "Half the gap"), ("Otto", "Round fives"), ("Suki", "Mirror"), ("Tariq", "Half the gap"),
  ("Ada", "Warming up"), ("Bram", "Warming up"), ("Cleo", "Mirror"), ("Dov", "Four coins"),
]

fn solve_current_deal(tab: BrowserTab) {
  for (person, habit) in habits {
    if tab.is_visible("{person}’s habit") { pick(tab, person, habit) }
  }

  id = tab.attribute(css(".slip[aria-current]"), "id") else ""
  deal = (id.strip_prefix("slip-") else "").to_int() else panic("no deal is current")
  for at, price in offers[deal].words().list() {
    if tab.count(css("#offer-{at}")) == 1 { tab.type(css("#offer-{at}"), price) }
  }

  tab.click("Shake on it")
}

fn solve_all(tab: BrowserTab) {
  solve_current_deal(tab)
  for _ in 1..16 {
    expect not tab.is_visible("Restored")
    tab.click("Next deal")
    solve_current_deal(tab)
  }
}

test "a whole ledger can be restored, and its accounts add up" {
  set_time_limit(120s)

  tab = open_tab("/")
  solve_all(tab)
  expect tab.is_visible("Restored")
  expect tab.texts(css(".score span")) == ["8/8 habits", "16/16 deals"]
  for deal, expected in offers { expect slip(tab, deal) == expected }

  tab.click("Close the books")
  expect tab.texts(css(".summary"))
    == ["You restored Apprentice No. 1 without a hint. In all, 581 coins changed hands."]
  expect tab.texts(css(".ranking .name b"))
    == ["Bram", "Ada", "Cleo", "Suki", "Dov", "Tariq", "Otto", "Mira"]
  expect tab.texts(css(".ranking .coins")) == ["13", "15", "17", "21", "26", "40", "44", "51"]
  expect tab.texts(css(".ranking small"))[4] == "Four coins"
  expect tab.attribute(css(".tint-ada > .bar"), "style") == "width: 29%;"

  tab.click("Copy link")
  expect (tab.copied() else "").ends_with("?level=apprentice&number=1")
  tab.click("Open No. 2")
  expect tab.texts(css("#number")) == ["No. 2"] and tab.count(css("dialog")) == 0
  expect deals_that_are(tab, "settled") == []
}

test "a ledger that was finished when the last offer was paid is counted by today's rule" {
  tab = open_tab("/")
  store_save(
    tab,
    `{"habits":[["otto","fives"],["cleo","mirror"]],"prices":[],"settled":[9,10,11,1,0,2,3,5,4,6,7,8,13,12,14,15],"hints":2}`,
  )
  tab.reload()
  tab.click("Close the books")
  expect tab.texts(css(".summary"))
    == ["You restored Apprentice No. 1 with 2 hints. In all, 581 coins changed hands."]
  expect tab.texts(css(".ranking .name b, .ranking .coins")).join(" ")
    == "Bram 13 Ada 15 Cleo 17 Suki 21 Dov 26 Tariq 40 Otto 44 Mira 51"
}

test "only the hints that gave something away are counted" {
  set_time_limit(120s)

  tab = open_tab("/")
  for _ in 0..5 { tab.click("Hint") }
  solve_all(tab)
  tab.reload()
  tab.click("Close the books")
  expect tab.has_text(css(".summary"), "No. 1 with 3 hints.")
  tab.click("Back to the ledger")
  expect tab.count(css("dialog")) == 0
}

test "on a phone, the finale opens at its top, and the keyboard reaches the next ledger" {
  (width, height) = each((375, 553), (844, 340))
  window = window_of(width, height)
  tab = open_tab("/")
  tab.resize(width, height)
  store_save(tab, finished_save())
  tab.press_in("Close the books", "enter")
  wait(1s)
  for part in tab.bounding_boxes(css("#finale-title, .summary")) {
    expect is_within(part, tab.bounding_box(css("dialog"))) and is_within(part, window)
  }

  for _ in 0..3 { tab.press("tab") }
  expect tab.is_focused("Open No. 2") and is_within(tab.bounding_box("Open No. 2"), window)
  tab.press("enter")
  expect tab.texts(css("#number")) == ["No. 2"]
}
