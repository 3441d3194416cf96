import test_tabs { css, open_tab }
import ../first_ledger { settle_first_deal }
import ../playing { advice, deals_that_are, fill, finished_save, leads, pick, slip, store_save }

with test_tabs

test "settling a deal proves two habits, and unlocks those people's other deals" {
  tab = open_tab("/")
  settle_first_deal(tab)
  expect deals_that_are(tab, "settled") == [9]

  // Deal 8 reads 39, 34, _, 37. Mira must have given 3, which is both half the gap and a mirror's
  // first move, so it stays locked.
  expect deals_that_are(tab, "open") == [1, 5, 10, 11, 13]
  expect advice(tab)
    == "Sold for 44 coins. That proves Cleo’s and Otto’s habits, and unlocks 5 deals."
  expect tab.texts(css(".nameplate .wax-badge")) == ["Round fives", "Mirror"]
  expect tab.attribute(css("#habit-fives .owner"), "aria-label") == "Otto, proved"
  expect tab.count(css("input")) == 0 and tab.is_focused("Next deal")
}

test "the next deal has the proved habit in place, and proves one more" {
  tab = open_tab("/")
  settle_first_deal(tab)
  tab.click("Next deal")
  expect tab.attribute(css("#slip-1"), "aria-current") == "true"
  expect tab.texts(css(".seal")) == ["Round fives proved"]
  pick(tab, "Ada", "Warming up")
  fill(tab, [45, 40, 35, 36])
  tab.press("enter")

  // Of Ada's other deals, only Mira's opens. Suki could halve or mirror, and Tariq could do more.
  expect advice(tab) == "Sold for 35 coins. That proves Ada’s habit, and unlocks 1 deal."
  expect tab.texts(css("#slip-1 .restored")) == ["45", "40", "35", "36"]
  expect slip(tab, 1) == "50 30 45 31 40 33 35 36"
}

test "the standing offer is paid, and the one that crosses it stays on the slip" {
  (number, deal, offers, price) = each(
    (1, 9, "51 38 50 39 45 44 40", 44),
    (1, 11, "47 38 42 43", 42),
    (1, 13, "35 17 30 21 25 25", 25),
    (21, 3, "60 46 55 47 50 49 45", 49),
  )
  tab = open_tab("/?level=apprentice&number={number}")
  store_save(tab, finished_save(), ledger: "apprentice-{number}")
  tab.click(css("#slip-{deal}"))
  expect slip(tab, deal) == offers and advice(tab) == "Sold for {price} coins."
}

test "shaking too soon leads to whatever is missing" {
  tab = open_tab("/")
  tab.click("Shake on it")
  expect advice(tab) == "Otto’s fourth offer is still missing."
  expect tab.is_focused("Otto’s fourth offer")
  fill(tab, [40])
  expect advice(tab).starts_with("Only one story fits")
  tab.press("enter")
  expect advice(tab) == "The prices are all in. Now choose Otto’s habit."
  expect tab.is_focused("Otto’s habit") and deals_that_are(tab, "settled") == []
}

test "an answer doesn't come back when the edit that ended it is undone" {
  tab = open_tab("/")
  tab.click("Shake on it")
  expect advice(tab) == "Otto’s fourth offer is still missing."
  for text in ["4", ""] { tab.type("Otto’s fourth offer", text) }
  expect advice(tab).starts_with("Only one story fits these prices.")

  tab.click("Shake on it")
  expect advice(tab) == "Otto’s fourth offer is still missing."
  for habit in ["Mirror", "Not sure yet"] { pick(tab, "Cleo", habit) }
  expect advice(tab).starts_with("Only one story fits these prices.")
}

test "a wrong price or a wrong habit settles nothing" {
  tab = open_tab("/")
  pick(tab, "Otto", "Round fives")
  pick(tab, "Cleo", "Mirror")
  fill(tab, [44])
  tab.click("Shake on it")
  expect advice(tab).starts_with("Otto’s fourth offer doesn’t fit")
  fill(tab, [40])
  pick(tab, "Cleo", "Warming up")
  tab.click("Shake on it")
  expect advice(tab).starts_with("Cleo’s third offer doesn’t fit")
  expect deals_that_are(tab, "settled") == []
}

test "Enter on a single digit says what's wrong with it" {
  tab = open_tab("/")
  pick(tab, "Otto", "Round fives")
  fill(tab, [4])
  tab.press("enter")
  expect advice(tab).starts_with("Otto’s fourth offer doesn’t fit")
}

test "a right guess at a locked deal has to wait, and is accepted once the deal is unlocked" {
  tab = open_tab("/")
  tab.click("Ada and Otto, locked")
  expect advice(tab)
    == "Locked: 2 different stories fit these prices. Prove Otto’s habit to narrow them down."
  pick(tab, "Otto", "Round fives")
  pick(tab, "Ada", "Warming up")
  fill(tab, [45, 40, 35, 36])
  tab.click("Shake on it")
  expect advice(tab)
    == "That story fits, but it isn’t the only one. Your notes will keep while you prove Otto’s habit."
  expect leads(tab) == ["Open Otto’s dossier"]
  expect deals_that_are(tab, "settled") == []

  tab.click("Cleo and Otto, open")
  settle_first_deal(tab)
  tab.click("Ada and Otto, open")
  tab.click("Shake on it")
  expect deals_that_are(tab, "settled") == [1, 9]
}

// Deal 12 reads 27, 12, _, 16, _, 20. Dov could give four coins to a Mira who gives four, halves,
// mirrors or goes by fives, or he could mirror her four. Deal 13 proves that he gives four.
test "a locked deal says how many stories are left, as habits are proved" {
  tab = open_tab("/")
  tab.click("Dov and Mira, locked")
  expect advice(tab)
    .starts_with("Locked: 5 different stories fit these prices. Prove Dov’s or Mira’s")
  store_save(tab, `{"settled":[9,13]}`)
  tab.reload()
  tab.click("Dov and Mira, locked")
  expect advice(tab).starts_with("Locked: 4 different stories fit these prices. Prove Mira’s habit")
}

test "a locked deal names only those whose habit differs among its stories, and leads to them" {
  (deal, people) =
    each(("Ada and Otto", "Otto"), ("Ada and Mira", "Ada"), ("Dov and Mira", "Dov Mira"))
  names = people.words().list().map(name => "{name}’s")
  tab = open_tab("/")
  for name in names {
    tab.click("{deal}, locked")
    expect advice(tab).ends_with("prices. Prove {names.join(" or ")} habit to narrow them down.")
    expect leads(tab) == names.map(it => "Open {it} dossier")
    tab.press_in("Open {name} dossier", "enter")
    expect tab.is_focused(css("#dossier")) and tab.name_of(css("#dossier")) == "{name} dossier"
  }

  tab.click("Cleo and Otto, open")
  expect leads(tab) == []
}

test "rubbing out clears this deal's prices and no other's" {
  tab = open_tab("/")
  expect tab.is_disabled("Rub out")
  fill(tab, [41])
  tab.click("Cleo and Mira, locked")
  fill(tab, [36])
  tab.click("Rub out")
  expect slip(tab, 8) == "39 34 _ 37" and slip(tab, 9) == "51 38 50 39 45 44 41"
}

test "a double click on the handshake doesn't run on into the next deal" {
  tab = open_tab("/")
  pick(tab, "Otto", "Round fives")
  pick(tab, "Cleo", "Mirror")
  fill(tab, [40])
  tab.resize(1366, 800)
  tab.double_click("Shake on it")
  expect deals_that_are(tab, "settled") == [9]
  expect tab.attribute(css("#slip-9"), "aria-current") == "true"
}

test "choosing a deal takes the focus to it" {
  tab = open_tab("/")
  settle_first_deal(tab)
  tab.click("Next deal")
  expect tab.is_focused("Ada at Otto’s stall")
  tab.click("Dov and Mira, locked")
  expect tab.is_focused("Dov at Mira’s stall")
}

test "hints rule out a wrong habit, mend a price, and give the habits last" {
  tab = open_tab("/")
  pick(tab, "Cleo", "Two coins")
  fill(tab, [43])
  var given = List<Text>()
  for _ in 0..5 {
    tab.click("Hint")
    given.push(advice(tab))
  }

  expect given == [
    "Cleo’s habit isn’t “Two coins”.",
    "Otto’s fourth offer was 40.",
    "Otto’s habit is “Round fives”.",
    "Cleo’s habit is “Mirror”.",
    "It’s all correct. Shake on it!",
  ]
  tab.click("Shake on it")
  expect deals_that_are(tab, "settled") == [9]
}

test "a hint at a locked deal points to an open one, and gives nothing away" {
  tab = open_tab("/")
  tab.click("Dov and Mira, locked")
  tab.click("Hint")
  expect advice(tab) == "This deal can’t be proved yet. Try Cleo at Otto’s stall."
  expect slip(tab, 12) == "27 12 _ 16 _ 20"
}

test "the clerk does the sums for a proved habit, but not for a penciled one" {
  tab = open_tab("/")
  pick(tab, "Otto", "Round fives")
  expect tab.is_disabled("Clerk")
  settle_first_deal(tab)
  tab.click("Next deal")
  pick(tab, "Ada", "Warming up")
  tab.click("Clerk")
  expect slip(tab, 1) == "50 30 45 31 40 33 35 _"
  expect tab.is_disabled("Clerk") and tab.is_focused("Shake on it")
}

test "a deal that proves a habit is offered before one that's only arithmetic" {
  tab = open_tab("/")
  store_save(tab, `{"settled":[9,10,11,1,0]}`)
  tab.click("Ada and Suki, open")
  expect advice(tab).starts_with("You know both habits, so the rest is arithmetic.")
  tab.click("Ada and Mira, settled")
  expect advice(tab) == "Sold for 39 coins."
  tab.click("Next deal")
  expect tab.is_focused("Bram at Mira’s stall")
  expect advice(tab).ends_with("Which habit gives Bram’s offers?")
}

// In this ledger Suki and Ada both warm up, and their deal reads 25, _, 24, _, _, 20, _.
test "a lost opening offer can be worked out backward" {
  tab = open_tab("/?level=auditor&number=1")
  store_save(tab, `{"settled":[6,5,1]}`, ledger: "auditor-1")
  tab.click("Ada and Suki, open")
  expect advice(tab).starts_with("You know both habits, but an opening offer is lost.")
  expect tab.texts(css(".bubble.buyer b")) == ["?"]
  tab.type("Ada’s first offer", "17")
  tab.click("Clerk")
  tab.click("Shake on it")
  expect slip(tab, 2) == "25 17 24 18 22 20 19" and advice(tab) == "Sold for 20 coins."
}
