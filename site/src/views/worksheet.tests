import test_tabs { css, open_tab }
import ../playing { advice, pick, slip }

with test_tabs

test "the worksheet shows each concession and each gap" {
  tab = open_tab("/")
  expect tab.texts(css(".step"))
    == ["opening ask", "opening bid", "gives up 1", "gives up 1", "gives up 5", "gives up 5"]
  expect tab.texts(css(".gap")) == ["gap 13", "gap 12", "gap 11", "gap 6", "gap 1"]
  tab.type("Otto’s fourth offer", "44")
  expect tab.texts(css(".gap")).last() == "meet"
  tab.type("Otto’s fourth offer", "40")
  expect tab.texts(css(".gap")).last() == "cross"
  expect slip(tab, 9) == "51 38 50 39 45 44 40"
}

test "a penciled habit shows its working, and follows its person to the ledger and the cards" {
  tab = open_tab("/")
  pick(tab, "Cleo", "Mirror")
  expect tab.texts(css(".buyer .annotation small")) == ["matching their 1", "matching their 5"]
  expect tab.texts(css("#person-cleo small")) == ["Mirror?"]
  expect tab.attribute(css("#habit-mirror .owner"), "aria-label") == "Cleo, penciled in"

  pick(tab, "Cleo", "Not sure yet")
  expect tab.texts(css("#person-cleo small")) == ["unknown"] and tab.count(css(".owner")) == 0
}

test "a habit that doesn't fit is explained" {
  tab = open_tab("/")
  pick(tab, "Otto", "Half the gap")
  expect tab.texts(css(".fault")) == [
    "Otto’s second offer doesn’t fit “Half the gap”, which would give up 7 here (half of 13 is 6½, rounded up).",
  ]
  expect tab.texts(css(".faulty .price")) == ["50", "45"]
  expect tab.count(css(".faulty .annotation small")) == 0
}

test "a buyer may not lower an offer" {
  tab = open_tab("/")
  tab.click("Cleo and Suki, locked")
  tab.type("Cleo’s second offer", "36")
  expect tab.texts(css(".faulty .step")) == ["takes back 1"]
  expect tab.texts(css(".fault"))
    == ["Cleo’s second offer has to be higher than the one before. A buyer only goes up."]
  tab.type("Cleo’s second offer", "37")
  expect tab.texts(css(".faulty .step")) == ["stands still"]
}

test "the last blank is marked as the end, and an offer that would end the deal sooner is explained" {
  tab = open_tab("/?level=auditor&number=1")
  tab.click(css("#slip-2"))
  expect slip(tab, 2) == "25 _ 24 _ _ 20 _"
  expect tab.texts(css(".rung:last-child .annotation")) == ["this one ends the deal"]
  tab.type("Ada’s first offer", "25")
  expect advice(tab)
    == "Ada’s first offer would end the deal, but the ledger shows that they went on."
}

test "one digit isn't called a mistake until the field is left" {
  tab = open_tab("/")
  pick(tab, "Otto", "Round fives")
  tab.type("Otto’s fourth offer", "4")
  expect tab.count(css(".faulty")) == 0
  tab.focus("Cleo’s habit")
  expect tab.count(css(".faulty")) == 1
}

test "a field takes only whole coins, and can be emptied" {
  tab = open_tab("/")
  tab.type("Otto’s fourth offer", "40")
  for nonsense in ["x", "-", "."] {
    tab.type("Otto’s fourth offer", nonsense)
    expect tab.value("Otto’s fourth offer") == "40"
  }

  tab.type("Otto’s fourth offer", "4.")
  expect tab.value("Otto’s fourth offer") == "4"
  tab.type("Otto’s fourth offer", "")
  expect slip(tab, 9) == "51 38 50 39 45 44 _"
}

test "a 0 that's left in a field is a blank" {
  tab = open_tab("/")
  tab.type("Otto’s fourth offer", "0")
  tab.focus("Cleo’s habit")
  expect tab.value("Otto’s fourth offer") == "" and slip(tab, 9) == "51 38 50 39 45 44 _"
}

test "40 can be mended to 30 by changing its first digit" {
  tab = open_tab("/")
  tab.type("Otto’s fourth offer", "40")
  for key in ["left", "backspace", "3"] { tab.press(key) }
  expect tab.value("Otto’s fourth offer") == "30"
  expect slip(tab, 9) == "51 38 50 39 45 44 30"
}

// Zero is the one digit that isn't a price by itself.
table Key   | pressed: Str {
  zero      | "0"
  four      | "4"
  left      | "left"
  right     | "right"
  backspace | "backspace"
  delete    | "delete"
}

test "digits are edited as in any field of two places, and the slip follows" (keys: [Key; 12]) {
  set_time_limit(5m)

  tab = open_tab("/")
  tab.focus("Otto’s fourth offer")
  var digits = List<Text>(), caret = 0
  for key in keys {
    tab.press(key.pressed)
    match key {
      :zero | :four => if digits.size < 2 {
        digits.insert(caret, key.pressed)
        caret += 1
      }
      :left => caret = max(caret - 1, 0)
      :right => caret = min(caret + 1, digits.size)
      :backspace => if caret > 0 {
        caret -= 1
        digits.remove(caret)
      }
      :delete => if caret < digits.size { digits.remove(caret) }
    }

    expect tab.value("Otto’s fourth offer") == digits.join("")
    coins = digits.join("").to_int() else 0
    expect slip(tab, 9) == "51 38 50 39 45 44 {if coins == 0 { "_" } else { "{coins}" }}"
  }
}

test "a half-filled deal keeps its prices, and they don't stray to another" {
  tab = open_tab("/")
  tab.click("Ada and Otto, locked")
  tab.type("Otto’s second offer", "45")
  tab.click("Bram and Otto, locked")
  expect tab.value("Otto’s second offer") == ""
  tab.click("Ada and Otto, locked")
  expect tab.value("Otto’s second offer") == "45"
}
