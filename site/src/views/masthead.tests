import test_tabs { css, open_tab }
import ../first_ledger { settle_first_deal }
import ../playing { advice, deals_that_are, open_dossier, score, slip, try_to_prove }

with test_tabs

test "starting over asks first, and then forgets everything" {
  tab = open_tab("/")
  expect tab.is_disabled("Start over")
  settle_first_deal(tab)
  tab.click("Start over")
  tab.click("Cancel")
  expect deals_that_are(tab, "settled") == [9]

  tab.click("Start over")
  tab.click("Rub it all out")
  expect deals_that_are(tab, "open") == [9] and slip(tab, 9) == "51 38 50 39 45 44 _"
  expect advice(tab).starts_with("Only one story fits") and tab.count(css(".unspoken")) == 0
  tab.reload()
  expect score(tab) == "0/8 habits, 0/16 deals"
}

test "a proof outlasts Rub out, and goes with Start over" {
  tab = open_tab("/")
  open_dossier(tab, "ada")
  try_to_prove(tab, "Warming up")
  tab.click("Ada and Otto, locked")
  tab.type("Otto’s second offer", "45")
  tab.click("Rub out")
  expect score(tab) == "1/8 habits, 0/16 deals"

  open_dossier(tab, "ada")
  tab.click("Start over")
  tab.click("Rub it all out")
  expect score(tab) == "0/8 habits, 0/16 deals" and tab.is_focused("Cleo at Otto’s stall")
}
