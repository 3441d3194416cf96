import json
import test_tabs { BrowserTab, css, open_tab }
import ./first_ledger { prove_true_habits, settle_first_deal }
import ./playing {
  advice, deals_that_are, fill, finished_save, open_dossier, pick, save_key, score, slip,
  store_save, toasts, try_to_prove,
}
import ./rules/notes { Notes }

with test_tabs

type Doing = typing | picking | reading_a_hint | watching | closing_the_books

// A player who is partway through something, at Ada and Otto's deal.
fn busy_tab(doing: Doing) -> BrowserTab {
  tab = open_tab("/")
  store_save(tab, `{"settled":[9]}`)
  match doing {
    :typing => tab.type("Otto’s second offer", "4")
    :picking => pick(tab, "Ada", "Mirror")
    :reading_a_hint => tab.click("Hint")
    :watching => {
      pick(tab, "Ada", "Warming up")
      fill(tab, [45, 40, 35, 36])
      tab.click("Shake on it")
    }
    :closing_the_books => {
      store_save(tab, finished_save())
      tab.click(css("#slip-1"))
      tab.click("Close the books")
    }
  }

  tab
}

fn panel_and_focus(tab: BrowserTab) -> (List<Text>, Text?) {
  (
    tab.texts(css("#deal")),
    if tab.count(css(":focus")) == 1 { tab.name_of(css(":focus")) } else { none },
  )
}

test "work on another deal, in another tab, interrupts nothing in this one" {
  tab = busy_tab(each(Doing.typing, :picking, :reading_a_hint, :watching))
  before = panel_and_focus(tab)
  other = open_tab("/")
  other.click(css("#slip-11"))
  other.click("Hint")
  expect panel_and_focus(tab) == before
}

test "nothing is left over from notes that another tab has replaced" {
  tab = busy_tab(each(Doing.all))
  for notes in [`{}`, finished_save()] {
    store_save(tab, notes)
    fresh = open_tab("/")
    fresh.click(css("#slip-1"))
    expect tab.screen() == fresh.screen()
  }
}

test "the books don't close by themselves after another tab has started over" {
  tab = open_tab("/")
  store_save(tab, finished_save())
  tab.click("Close the books")
  expect tab.count(css("dialog")) == 1

  store_save(tab, finished_save(but_for: 15))
  tab.click("Clerk")
  tab.click("Shake on it")
  expect tab.count(css("dialog")) == 0 and tab.is_focused("Close the books")
}

test "a price can be typed while another tab saves" {
  (tab, other) = (open_tab("/"), open_tab("/"))
  tab.type("Otto’s fourth offer", "4")
  other.click("Cleo and Mira, locked")
  other.type("Mira’s second offer", "36")
  tab.press("0")
  expect tab.value("Otto’s fourth offer") == "40"
}

// A tab that's frozen, or in the back/forward cache, doesn't hear of another's saves.
fn tab_that_missed(heard: Str, missed: Str) -> BrowserTab {
  tab = open_tab("/")
  store_save(tab, heard)
  tab.click(css("#slip-1"))
  store_save(tab, missed, is_heard: false)
  tab
}

test "a move ends the same way whether or not the tab heard of the latest save" {
  set_time_limit(120s)

  begun = `{"settled":[9],"habits":[["ada","warming"]],"prices":[[[1,2],45]]}`
  ready = `{"settled":[9],"habits":[["ada","warming"]],"prices":[[[1,2],45],[[1,4],40],[[1,6],35],[[1,7],36]]}`
  settled = `{"settled":[9,1],"hints":2}`
  (heard, move) = each(
    (begun, "Clerk"),
    (begun, "Hint"),
    (begun, "Rub out"),
    (begun, "Shake on it"),
    (ready, "Hint"),
    (ready, "Shake on it"),
  )
  latest = each(
    ready,
    `{"settled":[9],"habits":[["ada","two"]],"prices":[[[1,2],44],[[1,7],36],[[3,2],50]]}`,
    settled,
    `{"prices":[[[1,7],36]]}`,
  )

  behind = tab_that_missed(heard, latest)
  behind.click(move)

  current = open_tab("/", browser: "another")
  store_save(current, latest)
  current.click(css("#slip-1"))
  if current.is_visible(move) and current.is_enabled(move) { current.click(move) }

  expect saved_notes(behind) == saved_notes(current)

  // A handshake plays out even if the other tab got there first.
  if move == "Shake on it" and latest == settled {
    expect advice(behind) == "Sold for 35 coins. That proves Ada’s habit, and unlocks 1 deal."
  } else {
    expect behind.screen() == current.screen()
  }
}

fn saved_notes(tab: BrowserTab) -> Notes {
  json.decode<Notes>(tab.stored(:local, save_key()) else panic("nothing is saved"))
}

test "the clerk keeps a price that was written while this tab was frozen" {
  tab = tab_that_missed(`{"settled":[9]}`, `{"settled":[9],"prices":[[[1,7],36]]}`)
  tab.click("Clerk")
  expect slip(tab, 1) == "50 30 45 31 40 33 35 36"
}

test "a hint keeps a habit that was put right while this tab was frozen" {
  tab = tab_that_missed(
    `{"settled":[9],"habits":[["ada","two"]]}`,
    `{"settled":[9],"habits":[["ada","warming"]]}`,
  )
  tab.click("Hint")
  expect tab.texts(css("#person-ada small")) == ["Warming up?"]
  expect advice(tab) == "Otto’s second offer was 45."
}

test "two tabs on one ledger add to each other's work" {
  (one, other) = (open_tab("/"), open_tab("/"))
  other.click("Cleo and Mira, locked")
  fill(one, [40])
  fill(other, [36])
  settle_first_deal(one)
  expect slip(one, 8) == "39 34 36 37"
  expect deals_that_are(other, "settled") == [9]
}

test "two tabs add to each other's proofs, crosses and handshakes" {
  (one, other) = (open_tab("/"), open_tab("/"))
  open_dossier(one, "mira")
  open_dossier(other, "mira")
  one.click("Cross off Two coins")
  other.click("Cross off Mirror")
  open_dossier(other, "ada")
  try_to_prove(other, "Warming up")
  other.click("Cleo and Otto, open")
  settle_first_deal(other)
  expect one.texts(css(".crossed b")) == ["Two coins", "Mirror"]
  try_to_prove(one, "Half the gap")
  expect score(one) == "4/8 habits, 1/16 deals" and score(other) == score(one)
}

test "a move in a dossier ends the same way whether or not the tab heard of the latest save" {
  set_time_limit(120s)

  move = each("Prove it", "Cross off Warming up", "Restore Mirror", "Pencil in Two coins")
  latest = each(
    `{}`,
    `{"settled":[9],"habits":[["ada","warming"]],"crosses":[["ada","mirror"],["otto","two"]]}`,
    `{"habits":[["ada","four"]],"crosses":[["ada","half"]],"hints":3}`,
    `{"later_steps":["dov"],"crosses":[["ada","warming"]]}`,
  )

  (behind, current) = (open_tab("/"), open_tab("/", browser: "another"))
  store_save(behind, `{"habits":[["ada","warming"]],"crosses":[["ada","mirror"]]}`)
  store_save(current, latest)
  open_dossier(behind, "ada")
  open_dossier(current, "ada")
  store_save(behind, latest, is_heard: false)

  // A habit that's already crossed off, or restored, stays that way.
  behind.click(move)
  if current.is_visible(move) { current.click(move) }
  expect saved_notes(behind) == saved_notes(current) and behind.screen() == current.screen()
}

test "a proof that another tab has already made isn't made or announced twice" {
  tab = open_tab("/")
  open_dossier(tab, "ada")
  tab.click("Pencil in Mirror")
  store_save(tab, `{"habits":[["ada","mirror"]],"settled":[9,1]}`, is_heard: false)
  tab.click("Prove it")
  expect advice(tab).starts_with("Ada’s habit is proved: “Warming up”.")
  expect saved_notes(tab).steps().size == 2 and saved_notes(tab).hints == 0
  expect tab.is_focused("Next deal")
}

test "a dossier's answer goes once another tab has put it out of date" {
  tab = open_tab("/?level=bookkeeper&number=5")
  open_dossier(tab, "mira")
  try_to_prove(tab, "Warming up")
  expect advice(tab).starts_with("That habit fits, but")
  other = open_tab("/")
  open_dossier(other, "ada")
  other.click("Pencil in A third")
  expect advice(tab).starts_with("That habit fits, but")
  other.click("Prove it")
  expect advice(tab).starts_with("Cross off the habits") and tab.is_focused("Prove it")
}

test "a hint stops naming someone once another tab has proved them" {
  tab = open_tab("/?level=magistrate&number=1")
  tab.click(css("#slip-15"))
  tab.click("Hint")
  expect advice(tab).ends_with("Mira’s slips.")
  store_save(tab, `{"later_steps":["mira"]}`, ledger: "magistrate-1")
  expect advice(tab).starts_with("Locked:")
}

const two_sums = `{"later_steps":["ada","bram","mira"]}`
const sums_settled = `{"later_steps":["ada","bram","mira",0,4]}`

test "sums that are settled in one tab are settled in the other, which doesn't take the credit" {
  (one, other) = (open_tab("/"), open_tab("/"))
  prove_true_habits(one, [:ada, :bram])
  prove_true_habits(other, [:mira])
  other.focus("Settle the sums")
  one.click("Settle the sums")
  expect score(other) == "3/8 habits, 2/16 deals" and other.is_disabled("Settle the sums")
  expect toasts(one) == ["The clerk settled 2 deals."] and toasts(other) == []
  expect other.is_focused(css("#dossier"))
}

test "a tab that has missed a save settles, and counts, only the sums that are left" {
  none_left = "found no sums left to settle"
  (latest, added, report, expected_score, next) = each<(Text, List<Deal>, Str, Str, Str)>(
    (sums_settled, [], none_left, "3/8 habits, 2/16 deals", "Bram at Suki’s stall"),
    (`{}`, [], none_left, "0/8 habits, 0/16 deals", "Cleo at Otto’s stall"),
    (finished_save(), [], none_left, "8/8 habits, 16/16 deals", "Close the books"),
    (
      `{"later_steps":["ada","bram","mira",4]}`,
      [0],
      "settled 1 deal",
      "3/8 habits, 2/16 deals",
      "Bram at Suki’s stall",
    ),
    (
      `{"later_steps":["ada","bram","mira","dov"]}`,
      [0, 4, 12],
      "settled 3 deals",
      "4/8 habits, 3/16 deals",
      "Bram at Suki’s stall",
    ),
  )

  tab = tab_that_missed(two_sums, latest)
  tab.click("Settle the sums")
  expect toasts(tab) == ["The clerk {report}."] and score(tab) == expected_score
  expect tab.is_disabled("Settle the sums") and tab.is_focused(next)
  expect saved_notes(tab).steps()
    == json.decode<Notes>(latest).steps() + added.map(deal => Step.deal(deal))
  expect score(open_tab("/")) == expected_score
}

test "settling the sums keeps a wrong price that was written while this tab was frozen" {
  tab = tab_that_missed(two_sums, `{"later_steps":["ada","bram","mira"],"prices":[[[0,3],36]]}`)
  tab.click("Settle the sums")
  expect saved_notes(tab).prices.get((0, 3)) == 36 and deals_that_are(tab, "settled") == [4]
  expect toasts(tab) == ["The clerk settled 1 deal, and left 1 for you to check: Ada and Mira’s."]
}

test "settling the sums keeps a wrong price that couldn't be saved" {
  tab = open_tab("/")
  store_save(tab, two_sums)
  tab.set_storage_full(true)
  tab.click("Ada and Mira, open")
  tab.type("Ada’s second offer", "36")
  tab.set_storage_full(each(true, false))
  tab.click("Settle the sums")
  expect slip(tab, 0) == "64 34 49 36 42 _ _ _" and deals_that_are(tab, "settled") == [4]
}

test "sums that couldn't be saved are still settled, and leaving asks first" {
  tab = open_tab("/")
  store_save(tab, two_sums)
  tab.set_storage_full(true)
  tab.click("Settle the sums")
  tab.click("Next ledger")
  expect tab.browser_messages().size == 1 and deals_that_are(tab, "settled") == [0, 4]
}

test "work that couldn't be saved isn't lost by a click on the next ledger" {
  tab = open_tab("/")
  tab.set_storage_full(true)
  settle_first_deal(tab)
  tab.click("Next ledger")
  expect tab.browser_messages()
    == ["Your latest work on this ledger couldn’t be saved. Leave it anyway?"]
  expect deals_that_are(tab, "settled") == [9]
}

test "every way of leaving a ledger asks first, exactly when there's work to lose" {
  tab = open_tab("/")
  tab.click("Next ledger")
  tab.set_allowed(:dialogs, true)
  (first_fails, last_fails) = (each(false, true), each(false, true))
  for is_full in [first_fails, last_fails] {
    tab.set_storage_full(is_full)
    tab.click("Hint")
  }

  written = slip(tab, 1)
  match each("back", "reload", "Previous ledger", "Auditor") {
    "back" => tab.back()
    "reload" => tab.reload()
    link => tab.click(link)
  }

  expect tab.browser_messages().size == if last_fails { 1 } else { 0 }
  tab.visit("/?level=apprentice&number=2")
  expect (slip(tab, 1) == written) == not last_fails
}
