import test_tabs { BrowserTab, css, open_tab, wait }
import ../first_ledger { settle_first_deal }
import ../playing { fill }

with test_tabs

fn x_of(tab: BrowserTab, price: Int) -> F64 {
  x = tab.attribute(css(".hop text", text: "{price}"), "x") else panic("{price} isn't drawn")
  x.to_float() else panic("x isn't a number")
}

test "each known offer is marked on the counter, to scale" {
  tab = open_tab("/")
  expect tab.texts(css(".hop.seller")) == ["51", "50", "45"]
  expect tab.texts(css(".hop.buyer")) == ["38", "39", "44"]

  // The 13 coins from 38 to 51 take up 412 units.
  expect (x_of(tab, 38), x_of(tab, 51)) == (26.0, 438.0)
  expect x_of(tab, 45).round() == 248.0
  fill(tab, [40])
  expect x_of(tab, 40).round() == 89.0
}

test "a hop is drawn only between one person's successive offers" {
  tab = open_tab("/")
  tab.click("Ada and Otto, locked")
  tab.type("Otto’s third offer", "40")
  expect (tab.count(css(".seller.hop path")), tab.count(css(".buyer.hop path"))) == (0, 2)
  tab.type("Otto’s second offer", "45")
  expect tab.count(css(".seller.hop path")) == 2
}

test "the counter keeps pace with the speech bubbles" {
  tab = open_tab("/")
  settle_first_deal(tab)
  wait(3s)
  expect tab.texts(css(".hop")) == ["51", "38", "50"]
}
