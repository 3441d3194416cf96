import test_tabs { BrowserTab, TabStorageArea, css, open_blank_tab, open_tab }
import ./first_ledger { settle_first_deal }
import ./playing {
  advice, deals_that_are, fill, hints_taken, open_dossier, pick, save_key, score, slip, store_save,
  try_to_prove,
}

with test_tabs

fn open_ledger(tab: BrowserTab) -> Text {
  (tab.texts(css(".levels [aria-current]")) + tab.texts(css("#number"))).join(" ")
}

test "a link opens its own ledger, with that level's habits" {
  tab = open_tab("/?level=auditor&number=1")
  expect open_ledger(tab) == "Auditor No. 1"
  expect slip(tab, 15) == "45 _ _ 29 _ 33 _"
  expect tab.count(css(".cards li")) == 10
}

test "the number in a link chooses the ledger, at every level" {
  tab = open_tab("/")
  for (query, expected) in [
    ("level=apprentice&number=2", "51 42 _ 44 _ 46"),
    ("level=apprentice&number=999", "35 15 30 _ 25 _ _"),
    ("level=bookkeeper&number=2", "_ 29 _ _ _ 35 36 _"),
    ("level=bookkeeper&number=999", "_ 20 _ 22 _ _ 26 _"),
    ("level=auditor&number=2", "_ 22 41 _ _ _ 33 _"),
    ("level=auditor&number=999", "64 _ _ _ _ 50 53 _"),
  ] {
    tab.visit("/?{query}")
    expect slip(tab, 5) == expected
  }
}

test "an address that names no ledger falls back to the first" {
  for query in ["level=wizard&number=2", "level=auditor&number=0", "level=auditor&number=1000"] {
    tab = open_tab("/?{query}")
    expect open_ledger(tab) == "Apprentice No. 1"
    expect tab.address().ends_with("?level=apprentice&number=1")
  }
}

test "the numbers stop at both ends" {
  tab = open_tab("/")
  expect tab.is_visible("Next ledger") and not tab.is_visible("Previous ledger")
  tab.visit("/?level=apprentice&number=999")
  expect tab.is_visible("Previous ledger") and not tab.is_visible("Next ledger")
}

test "each level remembers its number, and a new visit opens the last ledger" {
  tab = open_tab("/")
  tab.click("Next ledger")
  tab.click("Bookkeeper")
  expect open_ledger(tab) == "Bookkeeper No. 1"
  expect open_ledger(open_tab("/")) == "Bookkeeper No. 1"
  tab.click("Apprentice")
  expect open_ledger(tab) == "Apprentice No. 2"
  tab.back()
  expect open_ledger(tab) == "Bookkeeper No. 1"
}

test "work survives a reload, and each ledger has its own" {
  tab = open_tab("/")
  settle_first_deal(tab)
  tab.click("Next deal")
  tab.type("Otto’s second offer", "45")
  pick(tab, "Ada", "Two coins")

  tab.click("Next ledger")
  expect score(tab) == "0/8 habits, 0/16 deals"
  tab.click("Previous ledger")
  tab.reload()
  expect score(tab) == "2/8 habits, 1/16 deals"
  expect slip(tab, 1) == "50 30 45 31 _ 33 _ _"
  expect tab.texts(css("#person-ada small")) == ["Two coins?"]
}

test "a save that the first release wrote still means the same" {
  tab = open_tab("/")
  store_save(tab, `{"habits":[["ada","two"]],"prices":[[[1,2],45]],"settled":[9],"hints":4}`)
  tab.reload()
  expect deals_that_are(tab, "settled") == [9]
  expect slip(tab, 1) == "50 30 45 31 _ 33 _ _"
  expect tab.texts(css("#person-ada small")) == ["Two coins?"]

  returning = open_blank_tab(browser: "another")
  returning.store(:local, "bookmarks", `{"level":"auditor","numbers":[["auditor",7]]}`)
  returning.visit("/")
  expect open_ledger(returning) == "Auditor No. 7"
}

test "another app's bookmarks are left alone, and aren't copied" {
  tab = open_blank_tab()
  tab.store(:local, "bookmarks", `["recipes","maps"]`)
  tab.visit("/")
  expect tab.screen() == open_tab("/", browser: "another").screen()
  tab.click("Next ledger")
  expect open_ledger(open_tab("/")) == "Apprentice No. 2"
  expect tab.stored(:local, "bookmarks") == `["recipes","maps"]`
  expect tab.stored_keys(:local)
      .filter(key => (tab.stored(:local, key) else "").contains("recipes"))
    == ["bookmarks"]
}

const old_bookmarks =
  `{"level":"auditor","numbers":[["apprentice",1],["bookkeeper",7],["auditor",412]]}`

test "a player whose bookmarks were kept under the old name goes on where they were" {
  tab = open_blank_tab()
  tab.store(:local, "bookmarks", old_bookmarks)
  store_save(tab, `{"habits":[["ada","tithe"]],"hints":1}`, ledger: "auditor-412")
  tab.visit("/")
  expect open_ledger(tab) == "Auditor No. 412" and hints_taken(tab, ledger: "auditor-412") == 1
  expect tab.texts(css("#person-ada small")) == ["A tenth?"]
  expect tab.attribute("Bookkeeper", "href") == "?level=bookkeeper&number=7"

  tab.click("Next ledger")
  tab.visit("/")
  expect open_ledger(tab) == "Auditor No. 413"
  tab.click("Bookkeeper")
  expect open_ledger(tab) == "Bookkeeper No. 7"
}

// Everything that's stored under a name that isn't this page's.
fn others_data(tab: BrowserTab) -> List<(Text, Text?)> {
  [TabStorageArea.local, :session].flat_map(area => {
    tab.stored_keys(area)
      .filter(key => not key.starts_with("ledger-"))
      .map(key => (key, tab.stored(area, key)))
  })
}

test "whatever the player does, the page stores nothing but under its own names" {
  set_time_limit(2m)

  theirs: Text? = each(none, "", "maps", `{}`, `{"level":3}`, `{"tabs":["maps"]}`, old_bookmarks)
  tab = open_blank_tab()
  for key in ["bookmarks", "bookmarks.unread", "notes"] { tab.store(:local, key, theirs) }

  // A save that can't be read is copied to another name.
  ours: Text? = each(none, "[")
  for key in ["ledger-bookmarks", save_key()] { tab.store(:local, key, ours) }
  before = others_data(tab)
  tab.visit("/?level=apprentice&number=1")
  settle_first_deal(tab)
  for control in ["Next deal", "Hint", "Start over", "Rub it all out", "Next ledger", "Auditor"] {
    tab.click(control)
  }

  expect others_data(tab) == before
}

test "another app's use of the old name doesn't move a player's bookmarks" {
  tab = open_blank_tab()
  tab.store(:local, "bookmarks", old_bookmarks)
  tab.visit("/")
  tab.store(:local, "bookmarks", each(none, `["recipes"]`, `{"level":"magistrate"}`))
  tab.visit("/")
  expect open_ledger(tab) == "Auditor No. 412"
  expect tab.attribute("Bookkeeper", "href") == "?level=bookkeeper&number=7"
}

test "starting over asks first, and then forgets everything" {
  tab = open_tab("/")
  expect tab.is_disabled("Start over")
  settle_first_deal(tab)
  tab.click("Start over")
  tab.click("Cancel")
  expect deals_that_are(tab, "settled") == [9]

  tab.click("Start over")
  tab.click("Rub it all out")
  expect deals_that_are(tab, "open") == [9] and slip(tab, 9) == "51 38 50 39 45 44 _"
  expect advice(tab).starts_with("Only one story fits") and tab.count(css(".unspoken")) == 0
  tab.reload()
  expect score(tab) == "0/8 habits, 0/16 deals"
}

test "two tabs on one ledger add to each other's work" {
  (one, other) = (open_tab("/"), open_tab("/"))
  other.click("Cleo and Mira, locked")
  fill(one, [40])
  fill(other, [36])
  settle_first_deal(one)
  expect slip(one, 8) == "39 34 36 37"
  expect deals_that_are(other, "settled") == [9]

  other.click("Auditor")
  expect open_ledger(one) == "Apprentice No. 1"
}

test "saved notes that are damaged or forged prove nothing" {
  tab = open_tab("/")
  for text in ["\{", `{"settled":[99]}`, `{"settled":[0,15],"prices":[[[9,40],7]]}`] {
    store_save(tab, text)
    tab.reload()
    expect deals_that_are(tab, "open") == [9] and deals_that_are(tab, "settled") == []
  }
}

// Deal 11 reads 47, 38, 42, _. Cooling off would fit it, but isn't on an apprentice's list.
test "a saved habit that isn't on the list counts as no habit" {
  tab = open_tab("/")
  store_save(tab, `{"settled":[9],"habits":[["tariq","cooling"]],"prices":[[[11,3],43]]}`)
  tab.click("Cleo and Tariq, open")
  tab.click("Shake on it")
  expect advice(tab) == "The prices are all in. Now choose Tariq’s habit."
}

test "a hint is given even if the saved count of hints can go no higher" {
  tab = open_tab("/")
  store_save(tab, `{"hints":72057594037927936}`)
  tab.click("Hint")
  expect advice(tab) == "Otto’s fourth offer was 40."
}

test "a deal that a save lists too early can still be settled once it's unlocked" {
  tab = open_tab("/")
  store_save(tab, `{"settled":[1]}`)
  tab.reload()
  settle_first_deal(tab)
  tab.click("Ada and Otto, open")
  pick(tab, "Ada", "Warming up")
  fill(tab, [45, 40, 35, 36])
  tab.click("Shake on it")
  expect deals_that_are(tab, "settled") == [1, 9]
  tab.reload()
  expect deals_that_are(tab, "settled") == [1, 9]
}

test "a proof that a save lists too early is passed over, and can be made once it's allowed" {
  tab = open_tab("/?level=bookkeeper&number=5")
  store_save(tab, `{"later_steps":["mira"]}`, ledger: "bookkeeper-5")
  tab.reload()
  expect score(tab) == "0/8 habits, 0/16 deals"
  open_dossier(tab, "ada")
  try_to_prove(tab, "A third")
  expect score(tab) == "1/8 habits, 0/16 deals"
  open_dossier(tab, "mira")
  try_to_prove(tab, "Warming up")
  tab.reload()
  expect score(tab) == "2/8 habits, 0/16 deals"
}

test "a save from before there were dossiers keeps all of its work, and takes a proof" {
  tab = open_tab("/")
  store_save(tab, `{"settled":[9],"prices":[[[1,2],45]],"hints":2}`)
  tab.reload()
  expect score(tab) == "2/8 habits, 1/16 deals" and slip(tab, 1) == "50 30 45 31 _ 33 _ _"
  expect tab.count(css(".alert")) == 0

  open_dossier(tab, "ada")
  try_to_prove(tab, "Warming up")
  tab.reload()
  expect score(tab) == "3/8 habits, 1/16 deals" and slip(tab, 1) == "50 30 45 31 _ 33 _ _"
  expect hints_taken(tab) == 2
}

test "a proof outlasts Rub out, and goes with Start over" {
  tab = open_tab("/")
  open_dossier(tab, "ada")
  try_to_prove(tab, "Warming up")
  tab.click("Ada and Otto, locked")
  tab.type("Otto’s second offer", "45")
  tab.click("Rub out")
  expect score(tab) == "1/8 habits, 0/16 deals"

  open_dossier(tab, "ada")
  tab.click("Start over")
  tab.click("Rub it all out")
  expect score(tab) == "0/8 habits, 0/16 deals" and tab.is_focused("Cleo at Otto’s stall")
}
