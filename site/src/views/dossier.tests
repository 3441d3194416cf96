import test_tabs { BrowserTab, css, open_tab, wait }
import ../first_ledger { true_offers }
import ../playing {
  advice, crossed_in_menu, deals_that_are, fill, fill_from, hints_taken, is_wholly_within,
  open_dossier, pick, score, slip, store_save, try_to_prove, window_of,
}

with test_tabs

fn fit(tab: BrowserTab) -> Text { tab.texts(css("#fit")).join("") }

fn crossed(tab: BrowserTab) -> List<Text> { tab.texts(css(".suspects .crossed b")) }

fn crossed_for(tab: BrowserTab, name: Str) -> List<Text> {
  open_dossier(tab, name)
  crossed(tab)
}

fn penciled(tab: BrowserTab) -> List<Text> { tab.texts(css(".suspects [aria-pressed=true]")) }

test "a nameplate opens a dossier, with four slips, the level's habits and how many fit" {
  tab = open_tab("/")
  open_dossier(tab, "ada")
  expect tab.is_focused(css("#dossier")) and tab.name_of(css("#dossier")) == "Ada’s dossier"
  expect tab.attribute(css("#person-ada"), "aria-current") == "true"
  expect tab.count(css("#deal, .slip[aria-current]")) == 0

  expect tab.texts(css(".exhibits p")) == ["With Mira", "With Otto", "With Suki", "With Tariq"]
  expect tab.texts(css("#exhibit-1 .offer")) == ["50", "30", "", "31", "", "33", "", ""]
  expect tab.name_of(css("#exhibit-1"))
    == "With Otto, locked: 50, 30, blank, 31, blank, 33, blank, blank"
  expect tab.texts(css(".suspects b"))
    == ["Two coins", "Four coins", "Half the gap", "Mirror", "Warming up", "Round fives"]
  expect fit(tab) == "1 of the 6 habits fits all four slips."
  expect score(tab) == "0/8 habits, 0/16 deals"
}

test "each slip in a dossier leads to its deal" {
  tab = open_tab("/")
  for (deal, buyer) in [(2, "Ada"), (6, "Bram"), (10, "Cleo"), (14, "Dov")] {
    open_dossier(tab, "suki")
    tab.click(css("#exhibit-{deal}"))
    expect tab.is_focused("{buyer} at Suki’s stall")
  }
}

test "a seller's dossier says which offers are theirs, and that a proof has to wait" {
  tab = open_tab("/?level=bookkeeper&number=5")
  open_dossier(tab, "mira")
  expect tab.is_visible("Mira sells, and makes the upper offers.")
  expect advice(tab)
    == "You can cross habits off, but Mira’s can’t be proved until you know more about the others in these deals."
}

test "the count goes by proved habits, and not by penciled ones" {
  tab = open_tab("/?level=bookkeeper&number=5")
  tab.click(css("#slip-0"))
  pick(tab, "Ada", "A third")
  open_dossier(tab, "mira")
  expect fit(tab) == "2 of the 8 habits fit all four slips."
  expect tab.name_of(css("#person-ada")) == "Ada’s dossier, A third, penciled in"

  store_save(tab, `{"later_steps":["ada"]}`, ledger: "bookkeeper-5")
  expect fit(tab) == "1 of the 8 habits fits all four slips."
  expect tab.texts(css(".exhibits p"))[0] == "With Ada A third"
}

test "a proved person's dossier shows their habit, and can't be edited" {
  tab = open_tab("/")
  store_save(tab, `{"settled":[9],"crosses":[["otto","fives"]]}`)
  open_dossier(tab, "otto")
  expect tab.texts(css(".suspects .proved b")) == ["Round fives"]
  expect tab.count(css(".suspects button, .crossed")) == 0 and not tab.is_visible("Prove it")
  expect advice(tab) == "Otto’s habit is proved: “Round fives”. Moves on to the next multiple of 5."
}

test "a dossier fits any width, and a phone brings all of it into view" {
  set_time_limit(2m)

  tab = open_tab("/?level=auditor&number=1")
  store_save(tab, `{"settled":[6,5,1]}`, ledger: "auditor-1")
  tab.resize(340, 700)
  open_dossier(tab, "mira")
  wait(1s)
  expect is_wholly_within(tab.bounding_box(css("#dossier")), window_of(340, 700))
  for width in [340, 390, 768, 1024, 1366] {
    tab.resize(width, 800)
    for part in ["html", "#dossier", ".exhibits li:first-child", ".suspects"] {
      expect not tab.overflows_horizontally(css(part))
    }
  }
}

test "a proof settles no deal, unlocks one, and lasts through a reload" {
  tab = open_tab("/")
  open_dossier(tab, "ada")
  try_to_prove(tab, "Warming up")
  expect advice(tab) == "That proves Ada’s habit, and unlocks 1 deal."
  expect score(tab) == "1/8 habits, 0/16 deals" and deals_that_are(tab, "open") == [0, 9]
  expect tab.is_focused("Next deal")

  tab.click("Ada and Mira, open")
  pick(tab, "Mira", "Half the gap")
  fill_from(tab, true_offers[0])
  tab.click("Shake on it")
  tab.reload()
  expect slip(tab, 0) == "64 34 49 35 42 37 39 40"
  expect score(tab) == "2/8 habits, 1/16 deals" and hints_taken(tab) == 0
}

test "a habit that doesn't fit is refused by name of its slip, crossed off and counted as a hint" {
  tab = open_tab("/?level=apprentice&number=4")
  open_dossier(tab, "dov")
  try_to_prove(tab, "Two coins")
  expect advice(tab).starts_with("Dov’s slip with Mira rules out “Two coins”.")
  try_to_prove(tab, "Mirror")
  expect advice(tab).starts_with("Dov’s slip with Otto rules out “Mirror”.")
  expect crossed(tab) == ["Two coins", "Mirror"] and penciled(tab) == []
  expect tab.is_focused("Prove it")

  tab.click("Prove it")
  expect advice(tab) == "Pencil in a habit for Dov first."
    and hints_taken(tab, ledger: "apprentice-4") == 2

  open_before = deals_that_are(tab, "open")
  try_to_prove(tab, "Warming up")
  expect advice(tab) == "That proves Dov’s habit, and unlocks 3 deals."
  expect deals_that_are(tab, "open").filter(deal => not open_before.has(deal)) == [13, 14, 15]
  expect deals_that_are(tab, "locked").has(12)
}

test "a dossier's answer doesn't come back when the edit that ended it is undone" {
  tab = open_tab("/")
  open_dossier(tab, "ada")
  expect tab.is_visible("Ada buys, and makes the lower offers.")
  tab.click("Prove it")
  expect advice(tab) == "Pencil in a habit for Ada first."
  tab.click("Cross off Mirror")
  tab.click("Restore Mirror")
  expect advice(tab)
    == "Cross off the habits that a slip rules out, pencil in the one that’s left, and prove it."
}

test "a refused proof and a hint leave the player's other notes alone" {
  tab = open_tab("/")
  pick(tab, "Otto", "Round fives")
  fill(tab, [41])
  open_dossier(tab, "dov")
  tab.click("Cross off Mirror")
  open_dossier(tab, "ada")
  try_to_prove(tab, "Two coins")
  expect advice(tab).starts_with("Ada’s slip with Otto rules out “Two coins”.")
  expect tab.texts(css("#person-otto small")) == ["Round fives?"]
  expect slip(tab, 9) == "51 38 50 39 45 44 41" and crossed_for(tab, "dov") == ["Mirror"]

  tab.click("Cleo and Otto, open")
  tab.click("Hint")
  expect advice(tab) == "Otto’s fourth offer was 40." and hints_taken(tab) == 2
  expect tab.texts(css("#person-otto small")) == ["Round fives?"]
  expect crossed_for(tab, "dov") == ["Mirror"] and crossed_for(tab, "ada") == ["Two coins"]
}

test "a lucky guess gets the same answer as a wrong one that fits, whatever else is noted" {
  tab = open_tab("/?level=bookkeeper&number=5")
  not_alone = "That habit fits, but it isn’t the only one. It stays penciled in."
  open_dossier(tab, "mira")
  for habit in ["Warming up", "One better"] {
    try_to_prove(tab, habit)
    expect advice(tab) == not_alone and penciled(tab) == [habit]
  }

  tab.click("Cross off One better")
  open_dossier(tab, "ada")
  tab.click("Pencil in A third")
  open_dossier(tab, "mira")
  for habit in ["Warming up", "One better"] {
    try_to_prove(tab, habit)
    expect advice(tab) == not_alone and fit(tab).starts_with("2 of")
  }

  expect score(tab) == "0/8 habits, 0/16 deals" and hints_taken(tab, ledger: "bookkeeper-5") == 0

  open_dossier(tab, "ada")
  tab.click("Prove it")
  open_dossier(tab, "mira")
  expect fit(tab).starts_with("1 of") and score(tab) == "1/8 habits, 0/16 deals"
  tab.click("Prove it")
  expect advice(tab).starts_with("Mira’s slip with Ada rules out “One better”.")
  try_to_prove(tab, "Warming up")
  expect tab.texts(css(".nameplate .wax-badge")) == ["Warming up", "A third"]
}

test "crosses aren't judged, outlast a reload and Rub out, and go with Start over" {
  tab = open_tab("/")
  open_dossier(tab, "otto")
  before = (advice(tab), fit(tab))
  for habit in ["Half the gap", "Round fives"] { tab.click("Cross off {habit}") }
  expect (advice(tab), fit(tab)) == before
  tab.click("Ada and Otto, locked")
  expect advice(tab).starts_with("Locked: 2 different stories")

  tab.reload()
  fill(tab, [41])
  tab.click("Rub out")
  expect crossed_in_menu(tab, "Otto") == ["Half the gap", "Round fives"]
  pick(tab, "Otto", "Round fives")
  expect crossed_in_menu(tab, "Otto") == ["Half the gap"]

  tab.click("Start over")
  tab.click("Rub it all out")
  expect crossed_in_menu(tab, "Otto") == []
}

test "the keyboard pencils, crosses and restores in place, and each button says how things stand" {
  tab = open_tab("/")
  tab.press_in(css("#person-otto"), "enter")
  tab.press_in("Pencil in Mirror", "enter")
  expect penciled(tab) == ["Mirror"] and tab.texts(css("#person-otto small")) == ["Mirror?"]
  tab.press("tab")
  tab.press("enter")
  expect tab.is_focused("Restore Mirror") and crossed(tab) == ["Mirror"] and penciled(tab) == []
  tab.press("enter")
  expect tab.is_focused("Cross off Mirror") and crossed(tab) == [] and tab.is_disabled("Start over")

  tab.press("enter")
  tab.press_in("Pencil in Mirror, crossed off", "enter")
  expect tab.is_focused("Pencil in Mirror") and crossed(tab) == [] and penciled(tab) == ["Mirror"]
  tab.press("enter")
  expect penciled(tab) == []
}
