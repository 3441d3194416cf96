// What a ledger's save keeps, and what becomes of one that's old, damaged or forged.
import test_tabs { css, open_tab }
import ./first_ledger { prove_true_habits, settle_first_deal }
import ./playing {
  advice, deals_that_are, fill, hints_taken, open_dossier, pick, score, slip, store_save,
  try_to_prove,
}

with test_tabs

test "work survives a reload, and each ledger has its own" {
  tab = open_tab("/")
  settle_first_deal(tab)
  tab.click("Next deal")
  tab.type("Otto’s second offer", "45")
  pick(tab, "Ada", "Two coins")

  tab.click("Next ledger")
  expect score(tab) == "0/8 habits, 0/16 deals"
  tab.click("Previous ledger")
  tab.reload()
  expect score(tab) == "2/8 habits, 1/16 deals"
  expect slip(tab, 1) == "50 30 45 31 _ 33 _ _"
  expect tab.texts(css("#person-ada small")) == ["Two coins?"]
}

test "a save has just this text, under just this name" {
  tab = open_tab("/")
  settle_first_deal(tab)
  prove_true_habits(tab, [:ada])
  tab.click("Settle the sums")
  tab.click("Ada and Mira, open")
  tab.type("Ada’s second offer", "35")
  open_dossier(tab, "dov")
  tab.click("Cross off Mirror")
  expect tab.stored(:local, "ledger-apprentice-1")
    == `{"habits":[["otto","fives"],["cleo","mirror"],["ada","warming"]],"prices":[[[0,3],35]],"settled":[9],"later_steps":["ada",1],"hints":0,"crosses":[["dov","mirror"]]}`
}

test "a save that the first release wrote still means the same" {
  tab = open_tab("/")
  store_save(tab, `{"habits":[["ada","two"]],"prices":[[[1,2],45]],"settled":[9],"hints":4}`)
  tab.reload()
  expect deals_that_are(tab, "settled") == [9]
  expect slip(tab, 1) == "50 30 45 31 _ 33 _ _"
  expect tab.texts(css("#person-ada small")) == ["Two coins?"]
}

test "saved notes that are damaged or forged prove nothing" {
  tab = open_tab("/")
  for text in ["\{", `{"settled":[99]}`, `{"settled":[0,15],"prices":[[[9,40],7]]}`] {
    store_save(tab, text)
    tab.reload()
    expect deals_that_are(tab, "open") == [9] and deals_that_are(tab, "settled") == []
  }
}

// Deal 11 reads 47, 38, 42, _. Cooling off would fit it, but isn't on an apprentice's list.
test "a saved habit that isn't on the list counts as no habit" {
  tab = open_tab("/")
  store_save(tab, `{"settled":[9],"habits":[["tariq","cooling"]],"prices":[[[11,3],43]]}`)
  tab.click("Cleo and Tariq, open")
  tab.click("Shake on it")
  expect advice(tab) == "The prices are all in. Now choose Tariq’s habit."
}

test "a hint is given even if the saved count of hints can go no higher" {
  tab = open_tab("/")
  store_save(tab, `{"hints":72057594037927936}`)
  tab.click("Hint")
  expect advice(tab) == "Otto’s fourth offer was 40."
}

test "a deal that a save lists too early can still be settled once it's unlocked" {
  tab = open_tab("/")
  store_save(tab, `{"settled":[1]}`)
  tab.reload()
  settle_first_deal(tab)
  tab.click("Ada and Otto, open")
  pick(tab, "Ada", "Warming up")
  fill(tab, [45, 40, 35, 36])
  tab.click("Shake on it")
  expect deals_that_are(tab, "settled") == [1, 9]
  tab.reload()
  expect deals_that_are(tab, "settled") == [1, 9]
}

test "a proof that a save lists too early is passed over, and can be made once it's allowed" {
  tab = open_tab("/?level=bookkeeper&number=5")
  store_save(tab, `{"later_steps":["mira"]}`, ledger: "bookkeeper-5")
  tab.reload()
  expect score(tab) == "0/8 habits, 0/16 deals"
  open_dossier(tab, "ada")
  try_to_prove(tab, "A third")
  expect score(tab) == "1/8 habits, 0/16 deals"
  open_dossier(tab, "mira")
  try_to_prove(tab, "Warming up")
  tab.reload()
  expect score(tab) == "2/8 habits, 0/16 deals"
}

test "a save from before there were dossiers keeps all of its work, and takes a proof" {
  tab = open_tab("/")
  store_save(tab, `{"settled":[9],"prices":[[[1,2],45]],"hints":2}`)
  tab.reload()
  expect score(tab) == "2/8 habits, 1/16 deals" and slip(tab, 1) == "50 30 45 31 _ 33 _ _"
  expect tab.count(css(".alert")) == 0

  open_dossier(tab, "ada")
  try_to_prove(tab, "Warming up")
  tab.reload()
  expect score(tab) == "3/8 habits, 1/16 deals" and slip(tab, 1) == "50 30 45 31 _ 33 _ _"
  expect hints_taken(tab) == 2
}
