import test_tabs { BrowserTab, TabStorageArea, css, open_blank_tab, open_tab }
import ./first_ledger { settle_first_deal }
import ./playing { hints_taken, save_key, slip, store_save }

with test_tabs

fn open_ledger(tab: BrowserTab) -> Text {
  (tab.texts(css(".levels [aria-current]")) + tab.texts(css("#number"))).join(" ")
}

test "a link opens its own ledger, with that level's habits" {
  tab = open_tab("/?level=auditor&number=1")
  expect open_ledger(tab) == "Auditor No. 1"
  expect slip(tab, 15) == "45 _ _ 29 _ 33 _"
  expect tab.count(css(".cards li")) == 10
}

test "the number in a link chooses the ledger, at every level" {
  tab = open_tab("/")
  for (query, expected) in [
    ("level=apprentice&number=2", "51 42 _ 44 _ 46"),
    ("level=apprentice&number=999", "35 15 30 _ 25 _ _"),
    ("level=bookkeeper&number=2", "_ 29 _ _ _ 35 36 _"),
    ("level=bookkeeper&number=999", "_ 20 _ 22 _ _ 26 _"),
    ("level=auditor&number=2", "_ 22 41 _ _ _ 33 _"),
    ("level=auditor&number=999", "64 _ _ _ _ 50 53 _"),
  ] {
    tab.visit("/?{query}")
    expect slip(tab, 5) == expected
  }
}

test "an address that names no ledger falls back to the first" {
  for query in ["level=wizard&number=2", "level=auditor&number=0", "level=auditor&number=1000"] {
    tab = open_tab("/?{query}")
    expect open_ledger(tab) == "Apprentice No. 1"
    expect tab.address().ends_with("?level=apprentice&number=1")
  }
}

test "the numbers stop at both ends" {
  tab = open_tab("/")
  expect tab.is_visible("Next ledger") and not tab.is_visible("Previous ledger")
  tab.visit("/?level=apprentice&number=999")
  expect tab.is_visible("Previous ledger") and not tab.is_visible("Next ledger")
}

test "each level remembers its number, and a new visit opens the last ledger" {
  tab = open_tab("/")
  tab.click("Next ledger")
  tab.click("Bookkeeper")
  expect open_ledger(tab) == "Bookkeeper No. 1"
  expect open_ledger(open_tab("/")) == "Bookkeeper No. 1"
  tab.click("Apprentice")
  expect open_ledger(tab) == "Apprentice No. 2"
  tab.back()
  expect open_ledger(tab) == "Bookkeeper No. 1"
}

test "turning to another ledger in a second tab doesn't move this one" {
  (one, other) = (open_tab("/"), open_tab("/"))
  settle_first_deal(one)
  other.click("Auditor")
  expect open_ledger(one) == "Apprentice No. 1"
}

test "the bookmarks that the first release wrote still mean the same" {
  tab = open_blank_tab()
  tab.store(:local, "bookmarks", `{"level":"auditor","numbers":[["auditor",7]]}`)
  tab.visit("/")
  expect open_ledger(tab) == "Auditor No. 7"
}

test "another app's bookmarks are left alone, and aren't copied" {
  tab = open_blank_tab()
  tab.store(:local, "bookmarks", `["recipes","maps"]`)
  tab.visit("/")
  expect tab.screen() == open_tab("/", browser: "another").screen()
  tab.click("Next ledger")
  expect open_ledger(open_tab("/")) == "Apprentice No. 2"
  expect tab.stored(:local, "bookmarks") == `["recipes","maps"]`
  expect tab.stored_keys(:local)
      .filter(key => (tab.stored(:local, key) else "").contains("recipes"))
    == ["bookmarks"]
}

const old_bookmarks =
  `{"level":"auditor","numbers":[["apprentice",1],["bookkeeper",7],["auditor",412]]}`

test "a player whose bookmarks were kept under the old name goes on where they were" {
  tab = open_blank_tab()
  tab.store(:local, "bookmarks", old_bookmarks)
  store_save(tab, `{"habits":[["ada","tithe"]],"hints":1}`, ledger: "auditor-412")
  tab.visit("/")
  expect open_ledger(tab) == "Auditor No. 412" and hints_taken(tab, ledger: "auditor-412") == 1
  expect tab.texts(css("#person-ada small")) == ["A tenth?"]
  expect tab.attribute("Bookkeeper", "href") == "?level=bookkeeper&number=7"

  tab.click("Next ledger")
  tab.visit("/")
  expect open_ledger(tab) == "Auditor No. 413"
  tab.click("Bookkeeper")
  expect open_ledger(tab) == "Bookkeeper No. 7"
}

// Everything that's stored under a name that isn't this page's.
fn others_data(tab: BrowserTab) -> List<(Text, Text?)> {
  [TabStorageArea.local, :session].flat_map(area => {
    tab.stored_keys(area)
      .filter(key => not key.starts_with("ledger-"))
      .map(key => (key, tab.stored(area, key)))
  })
}

test "whatever the player does, the page stores nothing but under its own names" {
  set_time_limit(2m)

  theirs: Text? = each(none, "", "maps", `{}`, `{"level":3}`, `{"tabs":["maps"]}`, old_bookmarks)
  tab = open_blank_tab()
  for key in ["bookmarks", "bookmarks.unread", "notes"] { tab.store(:local, key, theirs) }

  // A save that can't be read is copied to another name.
  ours: Text? = each(none, "[")
  for key in ["ledger-bookmarks", save_key()] { tab.store(:local, key, ours) }
  before = others_data(tab)
  tab.visit("/?level=apprentice&number=1")
  settle_first_deal(tab)
  for control in ["Next deal", "Hint", "Start over", "Rub it all out", "Next ledger", "Auditor"] {
    tab.click(control)
  }

  expect others_data(tab) == before
}

test "another app's use of the old name doesn't move a player's bookmarks" {
  tab = open_blank_tab()
  tab.store(:local, "bookmarks", old_bookmarks)
  tab.visit("/")
  tab.store(:local, "bookmarks", each(none, `["recipes"]`, `{"level":"magistrate"}`))
  tab.visit("/")
  expect open_ledger(tab) == "Auditor No. 412"
  expect tab.attribute("Bookkeeper", "href") == "?level=bookkeeper&number=7"
}
