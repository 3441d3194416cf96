import test_tabs { BrowserTab, css, open_tab, wait }
import ./first_ledger { settle_first_deal }
import ./playing {
  advice, deals_that_are, finished_save, hints_taken, is_wholly_within, is_within, leads,
  restore_current_deal, score, slip, store_save, try_to_prove, window_of,
}
import ./rules/cast { Person }
import ./rules/haggle { Story }
import ./rules/setter { set_puzzle }

with test_tabs

test "the ledger shows what survives of each deal, under the right two names" {
  tab = open_tab("/")
  expect tab.texts(css("thead b")) == ["Mira", "Otto", "Suki", "Tariq"]
  expect tab.texts(css("tbody th b")) == ["Ada", "Bram", "Cleo", "Dov"]
  expect tab.texts(css("tbody tr:nth-child(3) td:nth-child(3) .offer.seller"))
    == ["51", "50", "45", ""]
  expect tab.attribute(css("#slip-9"), "aria-label") == "Cleo and Otto, open"
  expect slip(tab, 9) == "51 38 50 39 45 44 _"
  expect slip(tab, 3) == "58 43 _ 44 _ 46 _"
}

test "the page starts at the one deal that's open" {
  tab = open_tab("/")
  expect deals_that_are(tab, "open") == [9]
  expect tab.attribute(css("#slip-9"), "aria-current") == "true"
}

test "an apprentice has six habits to choose from, with the rounding shown" {
  tab = open_tab("/")
  expect tab.texts(css(".cards h3"))
    == ["Two coins", "Four coins", "Half the gap", "Mirror", "Warming up", "Round fives"]
  expect tab.texts(css("#habit-half p")) == ["Gives up half the gap, rounded up."]
}

test "the help opens and closes, and its example is a true deal" {
  tab = open_tab("/")
  tab.click("How to play")
  example = Story { seller: :half, buyer: :four, ask: 41, bid: 20 }
  expect tab.texts(css(".example b")) == example.offers().map(offer => "{offer}")
  expect tab.has_text(css("figcaption"), "so the price is {example.price()}.")
  expect tab.texts(css("dialog h3")).has("Dossiers")
  expect tab.texts(css("dialog p b")).has("Settle the sums")
  tab.press("escape")
  expect tab.count(css("dialog")) == 0 and tab.is_focused("How to play")
}

test "nothing spills sideways, from a small phone to a laptop" {
  set_time_limit(120s)

  tab = open_tab("/?level=auditor&number=1")
  for _ in 0..5 { tab.click("Hint") }
  tab.click("Shake on it")
  expect tab.count(css(".seal")) == 2
  for width in [340, 390, 768, 1024, 1366] {
    tab.resize(width, 800)
    expect not tab.overflows_horizontally(css("html"))
    expect not tab.overflows_horizontally(css(".pickers"))
  }
}

test "on a phone, tapping a slip brings its whole deal into view" {
  tab = open_tab("/")
  tab.resize(390, 800)
  tab.click("Ada and Mira, locked")
  wait(1s)
  expect is_wholly_within(tab.bounding_box(css("#deal")), window_of(390, 800))
}

test "in a small window, every dialog and menu opens at its top, with the focus in sight" {
  set_time_limit(3m)

  // The last ledger's finale has no link to the next.
  (number, save, opener, box, top) = each(
    (1, `{}`, "How to play", "dialog", "h2"),
    (1, `{"hints":1}`, "Start over", "dialog", "h2"),
    (1, finished_save(), "Close the books", "dialog", "h2"),
    (999, finished_save(), "Close the books", "dialog", "h2"),
    (1, `{}`, css("#pick-buyer"), ".habit-options", "button:first-of-type"),
    (1, `{}`, css("#pick-seller"), ".habit-options", "button:first-of-type"),
  )
  tab = open_tab("/?level=auditor&number={number}")
  store_save(tab, save, ledger: "auditor-{number}")
  for (width, height) in [(320, 480), (390, 664), (568, 260), (844, 340), (1280, 400)] {
    tab.resize(width, height)
    tab.press_in(opener, "enter")
    wait(1s)
    frame = tab.bounding_box(css(box))
    expect is_within(frame, window_of(width, height))
    for part in [top, ":focus"] {
      expect is_within(tab.bounding_box(css("{box} {part}")), frame)
    }

    tab.press("escape")
    expect tab.is_focused(opener)
  }
}

test "random clicking and typing never breaks the page" {
  set_time_limit(3m)

  tab = open_tab("/")
  settle_first_deal(tab)
  tab.run_random_steps(100)
  expect tab.count(css("#board .slip")) == 16
}

const magistrate = "/?level=magistrate&number=1"

// Whose dossier is showing, if just one habit fits them and they aren't proved yet.
fn provable_on_show(tab: BrowserTab) -> Person? {
  if not tab.is_visible("1 of the 8 habits fits all four slips.")
      or not tab.is_visible("Prove it") {
    return none
  }

  Person.all.first_where(it => tab.texts(css("#dossier h2")) == ["{it.title}’s dossier"])
}

test "a magistrate starts with every deal locked, at the dossier of someone who can be proved" {
  tab = open_tab("/")
  tab.click("Magistrate")
  tab.reload()
  expect deals_that_are(tab, "locked").size == 16 and tab.count(css(".cards li")) == 8
  expect provable_on_show(tab) == :mira and tab.count(css(":focus")) == 0
}

test "while no deal is open, a hint leads to someone who can be proved, and isn't counted" {
  tab = open_tab(magistrate)
  for deal in 0..16 {
    tab.click(css("#slip-{deal}"))
    tab.click("Hint")
    expect advice(tab)
      == "No deal can be proved yet, but only one habit fits all four of Mira’s slips."
    expect leads(tab) == ["Open Mira’s dossier"]
  }

  tab.click("Open Mira’s dossier")
  expect provable_on_show(tab) == :mira and hints_taken(tab, ledger: "magistrate-1") == 0
}

test "Next deal, proofs and handshakes finish a magistrate's ledger" {
  set_time_limit(3m)

  solution = set_puzzle(:magistrate, 1).solution
  tab = open_tab(magistrate)
  var proofs = 0
  loop {
    if tab.count(css("#dossier")) == 1 {
      expect deals_that_are(tab, "open") == []
      person = provable_on_show(tab) else panic("nobody can be proved in this dossier")
      try_to_prove(tab, solution.habit_of(person).title)
      proofs += 1
    } else {
      restore_current_deal(
        tab,
        person => solution.habit_of(person).title,
        deal => solution.story(deal).offers(),
      )
    }

    if tab.is_visible("Close the books") { break }
    tab.press_in("Next deal", "enter")
    expect tab.is_focused(css(".panel"))
  }

  tab.reload()
  expect score(tab) == "8/8 habits, 16/16 deals" and proofs >= 2
  tab.click("Close the books")
  expect tab.has_text(css(".summary"), "You restored Magistrate No. 1 without a hint.")
}

test "a magistrate's page and its four levels fit any width" {
  set_time_limit(120s)

  tab = open_tab("/?level=magistrate&number=998")
  for width in [340, 390, 768, 994, 1024, 1218, 1366] {
    tab.resize(width, 800)
    expect not tab.overflows_horizontally(css("html"))
    levels = tab.bounding_boxes(css(".levels a"))
    expect levels.size == 4 and levels.all(level => level.y == levels[0].y)
  }
}
