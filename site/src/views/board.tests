import test_tabs { BoundingBox, css, open_tab }

with test_tabs

// Whether there's room for a digit between each of these two-digit prices and the next in its line.
fn stand_apart(prices: [BoundingBox]) -> Bool {
  for at in 1..prices.size {
    (left, right) = (prices[at - 1], prices[at])
    if (right.y - left.y).abs() < 2.0 and right.x - (left.x + left.width) < left.width / 2.0 {
      return false
    }
  }

  true
}

test "at 340 wide, 51 50 45 reads as three prices" {
  tab = open_tab("/")
  tab.resize(340, 800)
  prices = tab.bounding_boxes(css("#slip-9 .seller:not(.torn)"))
  expect prices.size == 3 and stand_apart(prices)
}
