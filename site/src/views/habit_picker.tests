import test_tabs { BrowserTab, css, open_tab, wait }

with test_tabs

// How many options there are in each column of the seller's menu.
fn column_sizes(tab: BrowserTab) -> List<Int> {
  tab.click(css("#pick-seller"))
  wait(1s)
  var sizes = Map<Int, Int>()
  for box in tab.bounding_boxes(css(".habit-options button")) {
    sizes.get_or_insert(box.x.to_int_clamped(0, 9999), 0) += 1
  }

  tab.press("escape")
  sizes.values()
}

test "at 1280 wide, an apprentice's menu doesn't leave one option alone in a column" {
  tab = open_tab("/")
  tab.resize(1280, 800)
  expect not column_sizes(tab).has(1)
}
