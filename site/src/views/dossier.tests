import test_tabs { BrowserTab, css, open_tab, wait }
import ../playing { open_dossier, pick }

with test_tabs

fn fit(tab: BrowserTab) -> Text { tab.texts(css("#fit")).join("") }

test "a nameplate opens a dossier, with four slips, the level's habits and how many fit" {
  tab = open_tab("/")
  open_dossier(tab, "ada")
  expect tab.is_focused(css("#dossier")) and tab.name_of(css("#dossier")) == "Ada’s dossier"
  expect tab.attribute(css("#person-ada"), "aria-current") == "true"
  expect tab.count(css("#deal, .slip[aria-current]")) == 0

  expect tab.texts(css(".exhibits p")) == ["With Mira", "With Otto", "With Suki", "With Tariq"]
  expect tab.texts(css("#exhibit-1 .offer")) == ["50", "30", "", "31", "", "33", "", ""]
  expect tab.name_of(css("#exhibit-1"))
    == "With Otto, locked: 50, 30, blank, 31, blank, 33, blank, blank"
  expect tab.texts(css(".suspects b"))
    == ["Two coins", "Four coins", "Half the gap", "Mirror", "Warming up", "Round fives"]
  expect fit(tab) == "1 of the 6 habits fits all four slips."
  expect tab.texts(css(".score span")) == ["0/8 habits", "0/16 deals"]
}

test "each slip in a dossier leads to its deal" {
  tab = open_tab("/")
  for (deal, buyer) in [(2, "Ada"), (6, "Bram"), (10, "Cleo"), (14, "Dov")] {
    open_dossier(tab, "suki")
    tab.click(css("#exhibit-{deal}"))
    expect tab.is_focused("{buyer} at Suki’s stall")
  }
}

test "the count goes by proved habits, and not by penciled ones" {
  tab = open_tab("/?level=bookkeeper&number=5")
  tab.click(css("#slip-0"))
  pick(tab, "Ada", "A third")
  open_dossier(tab, "mira")
  expect fit(tab) == "2 of the 8 habits fit all four slips."
  expect tab.name_of(css("#person-ada")) == "Ada’s dossier, A third, penciled in"

  tab.store(:local, "ledger-bookkeeper-5", `{"later_steps":["ada"]}`)
  expect fit(tab) == "1 of the 8 habits fits all four slips."
  expect tab.texts(css(".exhibits p"))[0] == "With Ada A third"
}

test "a proved person's dossier shows their habit, and can't be edited" {
  tab = open_tab("/")
  tab.store(:local, "ledger-apprentice-1", `{"settled":[9],"crosses":[["otto","fives"]]}`)
  open_dossier(tab, "otto")
  expect tab.texts(css(".suspects .proved b")) == ["Round fives"]
  expect tab.count(css(".suspects button, .crossed")) == 0
}

test "a dossier fits any width, and a phone brings all of it into view" {
  set_time_limit(2m)

  tab = open_tab("/?level=auditor&number=1")
  tab.store(:local, "ledger-auditor-1", `{"settled":[6,5,1]}`)
  tab.resize(340, 700)
  open_dossier(tab, "mira")
  wait(1s)
  panel = tab.bounding_box(css("#dossier"))
  expect panel.y >= 0.0 and panel.y + panel.height <= 701.0
  for width in [340, 390, 768, 1024, 1366] {
    tab.resize(width, 800)
    for part in ["html", "#dossier", ".exhibits li:first-child", ".suspects"] {
      expect not tab.overflows_horizontally(css(part))
    }
  }
}
