import test_tabs { css, open_tab }

with test_tabs

const save = "ledger-apprentice-1"
const finished = `{"settled":[9,10,11,1,0,2,3,5,4,6,7,8,13,12,14,15]}`

test "the books don't close by themselves after another tab has started over" {
  tab = open_tab("/")
  tab.store(:local, save, finished)
  tab.click("Close the books")
  expect tab.count(css("dialog")) == 1

  tab.store(:local, save, `{"settled":[9,10,11,1,0,2,3,5,4,6,7,8,13,12,14]}`)
  tab.click("Clerk")
  tab.click("Shake on it")
  expect tab.count(css("dialog")) == 0 and tab.is_focused("Close the books")
}

test "a price can be typed while another tab saves" {
  (tab, other) = (open_tab("/"), open_tab("/"))
  tab.type("Otto’s fourth offer", "4")
  other.click("Cleo and Mira, locked")
  other.type("Mira’s second offer", "36")
  tab.press("0")
  expect tab.value("Otto’s fourth offer") == "40"
}
