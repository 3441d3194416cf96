import test_tabs { BrowserTab, css, open_tab }
import ./playing { fill, finished_save }

with test_tabs

fn number(tab: BrowserTab) -> Text { tab.texts(css("#number")).join("") }

test "an arrow or a level keeps the focus, so it can be pressed again" {
  tab = open_tab("/")
  tab.focus("Next ledger")
  for _ in 0..2 { tab.press("enter") }
  expect number(tab) == "No. 3"

  tab.focus("Previous ledger")
  for _ in 0..2 { tab.press("enter") }
  expect number(tab) == "No. 1" and tab.is_focused("Next ledger")

  tab.press_in("Bookkeeper", "enter")
  expect tab.texts(css(".levels [aria-current]")) == ["Bookkeeper"] and tab.is_focused("Bookkeeper")
}

test "at the last ledger, the focus goes to the other arrow" {
  tab = open_tab("/?level=apprentice&number=998")
  tab.press_in("Next ledger", "enter")
  expect number(tab) == "No. 999" and tab.is_focused("Previous ledger")
}

test "rubbing out goes to the blank price, and starting over goes to the deal" {
  tab = open_tab("/")
  tab.type("Otto’s fourth offer", "41")
  tab.press_in("Rub out", "enter")
  expect tab.value("Otto’s fourth offer") == "" and tab.is_focused("Otto’s fourth offer")
  for key in ["4", "0"] { tab.press(key) }
  expect tab.value("Otto’s fourth offer") == "40"

  tab.press_in("Start over", "enter")
  tab.press_in("Rub it all out", "enter")
  expect tab.is_focused("Cleo at Otto’s stall")
}

test "rubbing out goes to the first of several blanks" {
  tab = open_tab("/")
  tab.click("Ada and Otto, locked")
  fill(tab, [45, 40, 35, 36])
  tab.click("Rub out")
  expect tab.is_focused("Otto’s second offer")
}

test "the finale's link goes to the next ledger's deal" {
  tab = open_tab("/")
  tab.store(:local, "ledger-apprentice-1", finished_save())
  tab.press_in("Close the books", "enter")
  tab.press_in("Open No. 2", "enter")
  expect number(tab) == "No. 2" and tab.is_focused(css("#deal"))
}
