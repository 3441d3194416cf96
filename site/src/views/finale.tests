import test_tabs { BrowserTab, css, open_tab, wait }
import ../first_ledger { true_habit, true_offers }
import ../playing {
  deals_that_are, finished_save, is_within, restore_current_deal, score, slip, store_save, toasts,
  window_of,
}
import ../rules/cast { Deal, Person }
import ../rules/habit { Price }
import ../rules/setter { set_puzzle }

with test_tabs

fn solve_all(tab: BrowserTab, habit_of: fn(Person) -> Text, offers_in: fn(Deal) -> List<Price>) {
  for settled in 0..16 {
    expect not tab.is_visible("Restored")
    if settled > 0 { tab.click("Next deal") }
    restore_current_deal(tab, habit_of, offers_in)
  }
}

fn solve_first_ledger(tab: BrowserTab) {
  solve_all(tab, person => true_habit(person), deal => true_offers[deal])
}

test "a whole ledger can be restored, and its accounts add up" {
  set_time_limit(120s)

  tab = open_tab("/")
  solve_first_ledger(tab)
  expect tab.is_visible("Restored")
  expect score(tab) == "8/8 habits, 16/16 deals"
  for deal, offers in true_offers {
    expect slip(tab, deal) == offers.map(price => "{price}").join(" ")
  }

  tab.click("Close the books")
  expect tab.texts(css(".summary"))
    == ["You restored Apprentice No. 1 without a hint. In all, 581 coins changed hands."]
  expect tab.texts(css(".ranking .name b"))
    == ["Bram", "Ada", "Cleo", "Suki", "Dov", "Tariq", "Otto", "Mira"]
  expect tab.texts(css(".ranking .coins")) == ["13", "15", "17", "21", "26", "40", "44", "51"]
  expect tab.texts(css(".ranking small"))[4] == "Four coins"
  expect tab.attribute(css(".tint-ada > .bar"), "style") == "width: 29%;"

  tab.click("Copy link")
  expect (tab.copied() else "").ends_with("?level=apprentice&number=1")
  tab.click("Open No. 2")
  expect tab.texts(css("#number")) == ["No. 2"] and tab.count(css("dialog")) == 0
  expect deals_that_are(tab, "settled") == []
}

test "a ledger that was finished when the last offer was paid is counted by today's rule" {
  tab = open_tab("/")
  store_save(
    tab,
    `{"habits":[["otto","fives"],["cleo","mirror"]],"prices":[],"settled":[9,10,11,1,0,2,3,5,4,6,7,8,13,12,14,15],"hints":2}`,
  )
  tab.reload()
  tab.click("Close the books")
  expect tab.texts(css(".summary"))
    == ["You restored Apprentice No. 1 with 2 hints. In all, 581 coins changed hands."]
  expect tab.texts(css(".ranking .name b, .ranking .coins")).join(" ")
    == "Bram 13 Ada 15 Cleo 17 Suki 21 Dov 26 Tariq 40 Otto 44 Mira 51"
}

test "only the hints that gave something away are counted" {
  set_time_limit(120s)

  tab = open_tab("/")
  for _ in 0..5 { tab.click("Hint") }
  solve_first_ledger(tab)
  tab.reload()
  tab.click("Close the books")
  expect tab.has_text(css(".summary"), "No. 1 with 3 hints.")
  tab.click("Back to the ledger")
  expect tab.count(css("dialog")) == 0
}

test "the last ledger's finale counts its one hint, and offers no next ledger" {
  set_time_limit(120s)

  solution = set_puzzle(:apprentice, 999).solution
  tab = open_tab("/?level=apprentice&number=999")
  tab.click("Hint")
  solve_all(tab, person => solution.habit_of(person).title, deal => solution.story(deal).offers())
  tab.click("Close the books")
  expect tab.texts(css(".summary"))
    == ["You restored Apprentice No. 999 with 1 hint. In all, 573 coins changed hands."]
  expect tab.texts(css("dialog footer > *")) == ["Back to the ledger", "Copy link"]
  tab.click("Copy link")
  expect toasts(tab) == ["The link is copied."]
}

test "on a phone, the finale opens at its top, and the keyboard reaches the next ledger" {
  (width, height) = each((375, 553), (844, 340))
  window = window_of(width, height)
  tab = open_tab("/")
  tab.resize(width, height)
  store_save(tab, finished_save())
  tab.press_in("Close the books", "enter")
  wait(1s)
  for part in tab.bounding_boxes(css("#finale-title, .summary")) {
    expect is_within(part, tab.bounding_box(css("dialog"))) and is_within(part, window)
  }

  for _ in 0..3 { tab.press("tab") }
  expect tab.is_focused("Open No. 2") and is_within(tab.bounding_box("Open No. 2"), window)
  tab.press("enter")
  expect tab.texts(css("#number")) == ["No. 2"]
}
