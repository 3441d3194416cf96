import test_tabs { BoundingBox, BrowserTab, css, open_tab, wait }
import ../first_ledger { settle_first_deal }
import ../playing { finished_save, is_within, store_save, window_of }

with test_tabs

fn bubbles(tab: BrowserTab) -> List<Text> { tab.texts(css(".bubble")) }

test "an unsolved deal shows only its opening lines" {
  tab = open_tab("/")
  expect tab.texts(css(".bubble.seller")) == ["A painted vase? I fired it myself. Only 51."]
  expect tab.texts(css(".bubble.buyer")) == ["How quaint. I might spare 38."]
  expect tab.attribute(css(".haggler:nth-of-type(1) [data-person]"), "data-person") == "cleo"
  expect tab.attribute(css(".haggler:nth-of-type(2) [data-person]"), "data-person") == "otto"
}

test "a solved deal plays out in speech bubbles, an offer at a time" {
  tab = open_tab("/")
  settle_first_deal(tab)
  wait(200ms)
  var heard = List<Text>()
  for _ in 0..7 {
    heard.push(bubbles(tab).last() else "")
    expect tab.texts(css(".spoken .price")) == tab.texts(css(".bubble:last-child b"))
    wait(1400ms)
  }

  expect heard == [
    "A painted vase? I fired it myself. Only 51.",
    "How quaint. I might spare 38.",
    "Call it a round 50.",
    "You gave 1, so I’ll give 1. That’s 39.",
    "I can’t abide odd change. 45.",
    "Coin for coin. 44.",
    "I’d have gone down to 40, but I’ll take your 44.",
  ]
  expect tab.texts(css(".bubble.buyer")) == ["Done at 44! Send it to the palace."]
  expect tab.count(css(".scene.agreed")) == 1 and tab.count(css(".unspoken")) == 0
}

test "a deal ends on a buyer who crosses, or on the habit's own line if the offers meet" {
  tab = open_tab("/")
  store_save(tab, `{"settled":[9,11,13]}`)
  tab.click("Cleo and Tariq, settled")
  expect bubbles(tab)
    == ["I’d have gone up to 43, but I’ll take your 42.", "Done at 42! You rob me, my friend."]
  tab.click("Dov and Otto, settled")
  expect bubbles(tab) == ["Four more, then. 25.", "Done at 25! Mind you don’t drop it."]
}

test "Replay starts again from the top, even halfway through" {
  tab = open_tab("/")
  settle_first_deal(tab)
  wait(5s)
  tab.click("Replay")
  expect bubbles(tab) == ["A painted vase? I fired it myself. Only 51."]
  wait(1500ms)
  expect bubbles(tab).last() == "How quaint. I might spare 38."
}

test "leaving a deal while it plays doesn't carry its lines to the next" {
  tab = open_tab("/")
  settle_first_deal(tab)
  wait(3s)
  tab.click("Next deal")
  wait(3s)
  expect bubbles(tab) == ["A stew pot? I fired it myself. Only 50.", "On a cook’s wages? 30."]
  expect tab.count(css(".unspoken")) == 0
}

// Watches this many lines being spoken, and expects all the bubbles to be wholly in the window.
fn expect_to_see(tab: BrowserTab, lines: Int, window: BoundingBox) {
  for _ in 0..lines {
    wait(700ms)
    for bubble in tab.bounding_boxes(css(".bubble")) { expect is_within(bubble, window) }
    wait(700ms)
  }
}

test "in a short window, the bargain plays in sight, after the handshake and after Replay" {
  set_time_limit(3m)

  (width, height) = each((844, 340), (960, 540), (375, 553), (1280, 585), (390, 664), (1366, 768))
  window = window_of(width, height)
  tab = open_tab("/")
  tab.resize(width, height)
  settle_first_deal(tab)
  expect_to_see(tab, 8, window)
  expect tab.is_focused("Next deal")
  if height >= 664 { expect is_within(tab.bounding_box("Next deal"), window) }

  tab.click("Replay")
  expect_to_see(tab, 8, window)
  expect tab.is_focused("Replay")
}

// This deal is the longest that there is, so its buttons are the furthest from its bubbles.
const ready_to_shake = `{"settled":[9],"habits":[["ada","warming"]],"prices":[[[1,2],45],[[1,4],40],[[1,6],35],[[1,7],36]]}`

// The widths include those on both sides of the change to two columns.
test "in any window, from wherever it's scrolled, the bubbles come first and then the buttons" {
  set_time_limit(5m)

  width = each(320, 667, 992, 994, 1920)
  tab = open_tab("/")
  for height in [240, 400, 560, 680, 780] {
    window = window_of(width, height)
    tab.resize(width, height)
    store_save(tab, ready_to_shake)
    tab.click(css("#slip-1"))
    for (start, distance) in [("Shake on it", 2000.0), ("Replay", -2000.0), ("Replay", 2000.0)] {
      tab.focus(start)
      tab.scroll_by(css(":focus"), 0.0, distance)
      tab.press("enter")
      expect_to_see(tab, 2, window)

      (bubbles, onward) = (tab.bounding_box(css(".bubbles")), tab.bounding_box("Next deal"))
      if onward.y + onward.height - bubbles.y <= window.height { expect is_within(onward, window) }
    }
  }
}

test "every bubble of every deal fits a phone that's held sideways" {
  set_time_limit(5m)

  tab = open_tab("/?level=auditor&number=1")
  tab.resize(844, 340)
  tab.set_frame_rate(4)
  store_save(tab, finished_save(), ledger: "auditor-1")
  for deal in 0..16 {
    tab.click(css("#slip-{deal}"))
    tab.click("Replay")
    expect_to_see(tab, tab.count(css(".rung")) + 1, window_of(844, 340))
  }
}

test "a player who scrolls away from the bubbles isn't pulled back" {
  tab = open_tab("/")
  tab.resize(844, 340)
  settle_first_deal(tab)
  expect_to_see(tab, 1, window_of(844, 340))
  tab.scroll_by(css(".scene"), 0.0, 400.0)
  wait(500ms)
  away = tab.bounding_box(css(".scene"))
  expect away.y + away.height < 0.0
  for _ in 0..8 {
    wait(1400ms)
    expect tab.bounding_box(css(".scene")) == away
  }
}
