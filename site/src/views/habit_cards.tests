import test_tabs { css, open_tab }
import ../rules/habit { Difference, Price, Side, Turn }
import ../first_ledger { settle_first_deal }

fn turn(own_offer: Price = 20, gap: Difference = 30, theirs: Difference? = none) -> Turn {
  Turn { side: :buyer, round: 1, own_offer, gap, their_concession: theirs }
}

// One person's offers, for a habit that takes no notice of the other side.
fn run(habit: Habit, side: Side, first: Price, moves: Size) -> Text {
  var offer = first, text = "{first}"
  for round in 1..=moves {
    offer = habit.counteroffer(Turn { ..turn(own_offer: offer), side, round })
    text.add(" → {offer}")
  }

  text
}

test "the example on each card is what its habit does" {
  expect example_of(:two) == run(:two, :buyer, 20, 2)
  expect example_of(:four) == run(:four, :seller, 40, 2)
  expect example_of(:warming) == run(:warming, :buyer, 20, 3)
  expect example_of(:cooling) == run(:cooling, :buyer, 20, 3)
  expect example_of(:fives) == run(:fives, :seller, 43, 2)
  expect example_of(:half) == "gap 9: gives {Habit.half.concession(turn(gap: 9))}"
  expect example_of(:third) == "gap 11: gives {Habit.third.concession(turn(gap: 11))}"
  expect example_of(:mirror) == "they gave 6: gives {Habit.mirror.concession(turn(theirs: 6))}"
  expect example_of(:outdo) == "they gave 6: gives {Habit.outdo.concession(turn(theirs: 6))}"
  expect example_of(:tithe) == "from 41: gives {Habit.tithe.concession(turn(own_offer: 41))}"
}

test "each card has its own habit's title, words and example" with test_tabs {
  tab = open_tab("/?level=auditor&number=1")
  for (habit, title) in [
    (Habit.two, "Two coins"), (:four, "Four coins"), (:half, "Half the gap"), (:mirror, "Mirror"),
    (:warming, "Warming up"), (:fives, "Round fives"), (:third, "A third"), (:outdo, "One better"),
    (:cooling, "Cooling off"), (:tithe, "A tenth"),
  ] {
    expect tab.texts(css("#habit-{habit.name} h3")) == [title]
    expect tab.texts(css("#habit-{habit.name} p")) == [habit.rule]
    expect tab.texts(css("#habit-{habit.name} small")) == [example_of(habit)]
  }
}

test "the menu of habits, and the seal on a proved one, say what the cards say" with test_tabs {
  tab = open_tab("/")

  // The menu repeats the cards' words only on a narrow screen.
  tab.resize(390, 800)
  tab.click("Otto’s habit")
  expect tab.texts(css(".habit-options b")) == tab.texts(css(".cards h3")) + ["Not sure yet"]
  expect tab.texts(css(".habit-options small")) == tab.texts(css(".cards p"))
  tab.press("escape")
  settle_first_deal(tab)
  expect tab.attribute(css(".seller .seal"), "data-tip") == Habit.fives.rule
  expect tab.attribute(css(".buyer .seal"), "data-tip") == Habit.mirror.rule
}
