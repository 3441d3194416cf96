import ../rules/level { LedgerNumber, Level }
import ../rules/setter { set_puzzle }

fn spoken(line: Line) -> Text { "{line.before}{line.price else 0}{line.after}" }

// What's said between the two opening lines and the closing one.
fn haggling(seller: Habit, buyer: Habit, ask: Price, bid: Price) -> List<Text> {
  lines = dialogue(0, Story { seller, buyer, ask, bid })
  lines[2..lines.size - 1].map(line => spoken(line))
}

// Between them, these six deals have every line of every habit. The prices were worked out by hand.
test "two coins and four coins name what they give" {
  expect haggling(:two, :four, 38, 20) == [
    "Two coins, no more. 36.",
    "I’ll move by four. 24.",
    "Another two, then. 34.",
    "Four more, then. 28.",
    "Two again, and it pains me. 32.",
    "Four again, and be quick. 32.",
  ]
}

test "cooling off counts down, and warming up counts up" {
  expect haggling(:cooling, :warming, 38, 20) == [
    "Five coins, and gladly! 33.",
    "One coin, grudgingly. 21.",
    "Hm. Four, this time. 29.",
    "Oh, two then. 23.",
    "Three. I tire of this. 26.",
    "I’m starting to like you. 26.",
  ]
}

test "a mirror who goes first gives three, and one better names both sides' coins" {
  expect haggling(:mirror, :outdo, 47, 20) == [
    "I’ll start us off with three. 44.",
    "Only 3? I’ll give 4! 24.",
    "Coin for coin. 40.",
    "Nobody outdoes me. 29.",
    "As you do, so do I. 35.",
    "One better, as ever. 35.",
  ]
}

test "one better who goes first gives one, and a mirror names the coins that it matches" {
  expect haggling(:outdo, :mirror, 26, 20) == [
    "I’ll open with one coin. 25.",
    "You gave 1, so I’ll give 1. That’s 21.",
    "Nobody outdoes me. 23.",
    "Coin for coin. 23.",
  ]
}

test "a half and a third name their shares of the gap" {
  expect haggling(:half, :third, 41, 20) == [
    "Let’s split the difference. 30.",
    "I’ll come a third of the way. 23.",
    "Halfway again? 26.",
    "Another third. 24.",
    "We’ll split what’s left. 25.",
    "A little nearer still. 25.",
  ]
}

test "a tenth and round fives say what they go by" {
  expect haggling(:tithe, :fives, 56, 27) == [
    "A tenth, by my abacus. 50.",
    "Call it a round 30.",
    "Another tenth. 45.",
    "I can’t abide odd change. 35.",
    "A tenth, as my mother taught me. 40.",
    "Let’s keep it tidy. 40.",
  ]
}

test "whoever crosses says how far they would have gone, and takes the standing offer" {
  expect haggling(:four, :two, 29, 20).last() == "I’d have gone down to 21, but I’ll take your 22."
  expect haggling(:tithe, :fives, 51, 27) == [
    "A tenth, by my abacus. 45.",
    "Call it a round 30.",
    "Another tenth. 40.",
    "I can’t abide odd change. 35.",
    "A tenth, as my mother taught me. 36.",
    "I’d have gone up to 40, but I’ll take your 36.",
  ]
}

test "in any deal, nobody is offered a better price than the one that closes it" (story: Story) {
  lines = dialogue(0, story)
  paid = lines[lines.size - 1].price else panic("the closing line names no price")
  for line in lines {
    named = line.price else panic("a line names no price")
    is_better = if line.side == :seller { named < paid } else { named > paid }
    expect is_better == line.before.starts_with("I’d have gone")
    expect is_better == (line.after == ", but I’ll take your {paid}.")
  }
}

// The numbers in a line, whether in figures or in words. "One better" is an idiom, not a count.
fn coins_named(words: Str) -> List<Int> {
  counting: List<Text> = ["zero", "one", "two", "three", "four", "five", "six", "seven"]
  var plain = words.lower_ascii().replace("one better", "")
  for mark in [",", ".", "?", "!"] { plain = plain.replace(mark, " ") }
  plain.words().list().filter_map(word => if word.to_int() is some(number) {
    some(number)
  } else {
    counting.find(word)
  })
}

test "in any ledger, a bubble has the right speaker and price, and names the right coins" (
  level: Level,
  number: LedgerNumber,
) {
  solution = set_puzzle(level, number).solution
  for deal in 0..deal_count {
    offers = solution.story(deal).offers()
    lines = dialogue(deal, solution.story(deal))
    expect lines.map(line => line.price else 0) == offers + [offers[offers.size - 2]]
    for at, line in lines {
      expect line.side == if at % 2 == 0 { Side.seller } else { :buyer }
    }

    for at in 2..offers.size {
      given = (offers[at] - offers[at - 2]).abs()
      match coins_named(lines[at].before) {
        [] => {}
        [own] => expect own == given
        named => expect named == [(offers[at - 1] - offers[at - 3]).abs(), given]
      }
    }
  }
}

test "the side whose offer was standing closes the deal, at that price" {
  // Deal 6 is between Suki and Bram.
  met = dialogue(6, Story { seller: :two, buyer: :four, ask: 32, bid: 20 })
  expect spoken(met[met.size - 1]) == "Done at 28! May it light your way."
  crossed = dialogue(6, Story { seller: :four, buyer: :two, ask: 29, bid: 20 })
  expect spoken(crossed[crossed.size - 1]) == "Done at 22! Heave it aboard."
}
