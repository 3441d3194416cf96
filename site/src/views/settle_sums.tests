import test_tabs { BoundingBox, BrowserTab, css, open_tab, wait }
import ../first_ledger { prove_true_habits, settle_first_deal, true_offers }
import ../playing {
  advice, deals_that_are, hints_taken, is_wholly_within, open_dossier, prove_all, score, slip,
  store_save, toasts, window_of,
}

with test_tabs

const button = "Settle the sums"

test "the button waits for a deal with both habits proved, and then settles it in one press" {
  tab = open_tab("/")
  expect tab.is_disabled(button)
  settle_first_deal(tab)
  expect tab.is_disabled(button)
  open_dossier(tab, "ada")
  tab.click("Pencil in Warming up")
  expect tab.is_disabled(button)
  tab.click("Prove it")
  expect tab.is_enabled(button) and score(tab) == "3/8 habits, 1/16 deals"

  tab.click(button)
  expect toasts(tab) == ["The clerk settled 1 deal."]
  expect score(tab) == "3/8 habits, 2/16 deals" and deals_that_are(tab, "settled") == [1, 9]
  expect slip(tab, 1) == "50 30 45 31 40 33 35 36" and price_of(tab, 1) == "Sold for 35 coins."
  expect hints_taken(tab) == 0
}

fn price_of(tab: BrowserTab, deal: Int) -> Text {
  tab.click(css("#slip-{deal}"))
  advice(tab)
}

test "the page and the focus go on to the next deal, and the handshakes last through a reload" {
  tab = open_tab("/")
  prove_true_habits(tab, [:ada, :bram, :mira])
  tab.press_in(button, each("enter", "space"))
  expect toasts(tab) == ["The clerk settled 2 deals."] and deals_that_are(tab, "settled") == [0, 4]
  expect tab.is_focused("Bram at Suki’s stall")
  expect price_of(tab, 0) == "Sold for 39 coins." and price_of(tab, 4) == "Sold for 22 coins."

  tab.reload()
  expect score(tab) == "3/8 habits, 2/16 deals" and tab.is_disabled(button)
}

// Two deals are only sums here. Ada and Mira's offers were 64, 34, 49, 35, 42, 37, 39 and 40.
fn at_ada_and_mira() -> BrowserTab {
  tab = open_tab("/")
  prove_true_habits(tab, [:ada, :bram, :mira])
  tab.click("Ada and Mira, open")
  tab
}

test "a deal with a wrong price is left as it was, and named, until the price is put right" {
  tab = at_ada_and_mira()
  tab.type("Ada’s second offer", "36")
  expect tab.count(css(".faulty")) > 0
  tab.click(button)
  expect slip(tab, 0) == "64 34 49 36 42 _ _ _" and deals_that_are(tab, "settled") == [4]
  expect toasts(tab) == ["The clerk settled 1 deal, and left 1 for you to check: Ada and Mira’s."]
  expect score(tab) == "3/8 habits, 1/16 deals" and tab.is_focused("Bram at Suki’s stall")

  tab.reload()
  tab.click(button)
  expect toasts(tab) == ["The clerk settled no deals, and left 1 for you to check: Ada and Mira’s."]
  expect slip(tab, 0) == "64 34 49 36 42 _ _ _" and score(tab) == "3/8 habits, 1/16 deals"

  tab.click("Ada and Mira, open")
  tab.type("Ada’s second offer", "35")
  wait(10s)
  tab.click(button)
  expect toasts(tab) == ["The clerk settled 1 deal."] and tab.is_disabled(button)
  expect price_of(tab, 0) == "Sold for 39 coins." and hints_taken(tab) == 0
}

test "a wrong price that isn't marked yet is left too, and a right one is no obstacle" {
  (price, expected_slip, settled) =
    each((41, "64 34 49 _ 42 _ _ 41", 1), (40, "64 34 49 35 42 37 39 40", 2))
  tab = at_ada_and_mira()
  tab.type("Ada’s fourth offer", "{price}")
  expect tab.count(css(".faulty")) == 0
  tab.click(button)
  expect slip(tab, 0) == expected_slip and score(tab) == "3/8 habits, {settled}/16 deals"
}

test "of several deals that are left, the first on the board is named, whichever was written first" {
  tab = open_tab("/")
  prove_true_habits(tab, [:ada, :bram, :dov, :mira])
  tab.click("Dov and Mira, open")
  tab.type("Mira’s second offer", "20")
  tab.click("Ada and Mira, open")
  tab.type("Ada’s second offer", "36")
  tab.click(button)
  expect toasts(tab)
    == ["The clerk settled 1 deal, and left 2 for you to check, starting with Ada and Mira’s."]
  expect slip(tab, 12) == "27 12 20 16 _ 20" and score(tab) == "4/8 habits, 1/16 deals"
}

test "with everyone proved, one press finishes the ledger, and the finale waits" {
  set_time_limit(120s)

  tab = open_tab("/")
  prove_true_habits(tab, [:ada, :bram, :cleo, :dov, :mira, :otto, :suki, :tariq])
  expect score(tab) == "8/8 habits, 0/16 deals"
  if each(false, true) { tab.click("Ada and Mira, open") }

  tab.click(button)
  expect toasts(tab) == ["The clerk settled 16 deals."] and tab.count(css(".scene.haggling")) == 0
  wait(10s)
  expect tab.is_focused("Close the books") and tab.count(css("dialog")) == 0
  tab.press("enter")
  expect tab.texts(css(".summary"))
    == ["You restored Apprentice No. 1 without a hint. In all, 581 coins changed hands."]
  expect tab.texts(css(".ranking .name b, .ranking .coins")).join(" ")
    == "Bram 13 Ada 15 Cleo 17 Suki 21 Dov 26 Tariq 40 Otto 44 Mira 51"

  tab.click("Back to the ledger")
  tab.click("Ada and Mira, settled")
  tab.click("Replay")
  wait(200ms)
  for price in true_offers[0] {
    expect tab.texts(css(".spoken .price")) == ["{price}"]
    wait(1400ms)
  }
}

test "a deal that has lost an opening offer stays open, with all of its blanks" {
  set_time_limit(120s)

  tab = open_tab("/?level=bookkeeper&number=1")
  backward = [2, 9, 10]
  torn = backward.map(deal => slip(tab, deal))
  prove_all(tab, [
    ("mira", "Warming up"), ("otto", "Round fives"), ("dov", "Round fives"), ("suki", "A third"),
    ("cleo", "A third"), ("tariq", "Two coins"), ("ada", "Half the gap"), ("bram", "Half the gap"),
  ])
  tab.click(button)
  expect toasts(tab) == ["The clerk settled 13 deals."] and score(tab) == "8/8 habits, 13/16 deals"
  expect deals_that_are(tab, "open") == backward and backward.map(deal => slip(tab, deal)) == torn
  expect tab.is_focused("Ada at Suki’s stall") and tab.is_disabled(button)

  // An opening that's only penciled in isn't on the slip.
  tab.type(css("#offer-0, #offer-1"), "30")
  expect tab.is_disabled(button)
}

test "if no deal is open afterward, the page and the focus go to a dossier" {
  tab = open_tab("/?level=magistrate&number=5")
  prove_all(tab, [("mira", "Warming up"), ("bram", "Four coins")])
  tab.click(button)
  expect toasts(tab) == ["The clerk settled 1 deal."] and deals_that_are(tab, "settled") == [4]
  expect deals_that_are(tab, "open") == [] and tab.name_of(css(":focus")) == "Suki’s dossier"
  expect slip(tab, 4) == "33 17 32 21 30 25 27 29" and price_of(tab, 4) == "Sold for 27 coins."
}

const all_proved = `{"later_steps":["ada","bram","cleo","dov","mira","otto","suki","tariq"]}`

fn replay(tab: BrowserTab, deal: Int) -> List<List<Text>> {
  tab.click(css("#slip-{deal}"))
  tab.click("Replay")
  var heard = List<List<Text>>()
  for _ in 0..9 {
    wait(200ms)
    heard.push(tab.texts(css(".bubble")))
    wait(1200ms)
  }

  heard
}

test "a deal has the same bubbles as by hand, and a handshake that's playing isn't cut short" {
  (by_clerk, by_hand) = (open_tab("/"), open_tab("/", browser: "another"))
  for tab in [by_clerk, by_hand] { store_save(tab, all_proved) }

  by_clerk.click("Ada and Otto, open")
  for tab in [by_clerk, by_hand] {
    tab.click("Clerk")
    tab.click("Shake on it")
  }

  by_clerk.click(button)
  expect toasts(by_clerk) == ["The clerk settled 15 deals."]
  expect by_clerk.count(css(".scene.haggling")) == 1 and by_clerk.is_focused("Close the books")

  heard = replay(by_clerk, 0)
  expect heard[0] == ["Saffron? For you, my dear, 64."] and heard == replay(by_hand, 0)
}

test "a double click doesn't run on into the finale" {
  tab = open_tab("/")
  tab.resize(each(340, 1366), 700)
  store_save(tab, all_proved)
  tab.double_click(button)
  expect toasts(tab) == ["The clerk settled 16 deals."] and tab.count(css("dialog")) == 0
}

test "the button is one Tab after the last slip, and a deal's own Clerk still settles nothing" {
  tab = open_tab("/")
  store_save(tab, all_proved)
  tab.click("Clerk")
  expect slip(tab, 0) == "64 34 49 35 42 37 39 40" and score(tab) == "8/8 habits, 0/16 deals"
  tab.press_in(css("#slip-15"), "tab")
  expect tab.is_focused(button)
}

test "at any width, the button is clear of the board, and its report is clear of the deal's buttons" {
  set_time_limit(2m)

  (width, height) = each((340, 560), (340, 800), (768, 720), (994, 720), (1218, 720), (1366, 720))
  tab = open_tab("/")
  tab.resize(width, height)
  store_save(tab, all_proved)
  expect not tab.overflows_horizontally(css("html"))
  for other in ["#board", ".intro"] {
    expect are_apart(tab.bounding_box(button), tab.bounding_box(css(other)))
  }

  tab.click(button)
  wait(1s)
  expect are_apart(tab.bounding_box(css(".toast")), tab.bounding_box(css(".buttons")))
  for part in [".toast", "#onward"] {
    expect is_wholly_within(tab.bounding_box(css(part)), window_of(width, height))
  }
}

test "the clerk's report doesn't cover a bargain that's playing, or its buttons" {
  set_time_limit(2m)

  (width, height) = each((375, 553), (390, 664), (667, 320), (844, 340), (1280, 585))
  tab = open_tab("/")
  tab.resize(width, height)
  store_save(
    tab,
    `{"later_steps":["ada","bram","mira","dov"],"prices":[[[0,3],36],[[12,3],1],[[12,2],1]]}`,
  )
  tab.click(button)
  tab.click(css("#slip-4"))
  tab.click("Replay")
  wait(2s)
  toast = tab.bounding_box(css(".toast"))
  for part in tab.bounding_boxes(css(".bubble, .buttons")) { expect are_apart(toast, part) }
}

fn are_apart(one: BoundingBox, other: BoundingBox) -> Bool {
  one.x + one.width <= other.x
    or other.x + other.width <= one.x
    or one.y + one.height <= other.y
    or other.y + other.height <= one.y
}
