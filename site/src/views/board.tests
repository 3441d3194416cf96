import test_tabs { BoundingBox, css, open_tab }
import ../playing { finished_save, store_save }

with test_tabs

// Whether there's room for a digit between each of these two-digit prices and the next in its line.
fn stand_apart(prices: [BoundingBox]) -> Bool {
  for at in 1..prices.size {
    (left, right) = (prices[at - 1], prices[at])
    if (right.y - left.y).abs() < 2.0 and right.x - (left.x + left.width) < left.width / 2.0 {
      return false
    }
  }

  true
}

test "at 340 wide, 51 50 45 reads as three prices" {
  tab = open_tab("/")
  tab.resize(340, 800)
  prices = tab.bounding_boxes(css("#slip-9 .seller:not(.torn)"))
  expect prices.size == 3 and stand_apart(prices)
}

// The widths include those on both sides of each change of layout.
test "at any width, all of a full ledger's prices stand apart, and are large enough to read" {
  set_time_limit(2m)

  tab = open_tab("/")
  store_save(tab, finished_save())
  for width in [340, 360, 390, 486, 488, 534, 536, 768, 992, 994, 1024, 1216, 1218, 1280, 1920] {
    tab.resize(width, 1000)
    for side in ["seller", "buyer"] {
      prices = tab.bounding_boxes(css(".offer.{side}"))
      expect stand_apart(prices) and prices.all(price => price.width >= 10.0)
    }
  }
}
