// Two coins against four coins goes 32, 20, 30, 24, 28, 28.
const steady = Story { seller: :two, buyer: :four, ask: 32, bid: 20 }

test "a story fits only if it has the same prices and the same length" {
  expect Slip { prices: [32, 20, none, 24, none, none] }.fits(steady)
  expect not Slip { prices: [32, 20, none, 25, none, none] }.fits(steady)
  expect not Slip { prices: [32, 20, none, 24, none] }.fits(steady)
  expect not Slip { prices: [32, 20, none, 24, none, none, none] }.fits(steady)
}

test "a buyer who matches two coins can't be told from one who gives two coins" {
  slip = Slip { prices: [28, 20, 26, 22, 24, 24] }
  expect slip.stories([:two], Habit.all).map(story => story.buyer) == [:two, :mirror]
}

test "a torn opening offer is found by working backward" {
  slip = Slip { prices: [none, 20, none, none, 28, none] }
  expect slip.stories([:two], [:four]) == [steady]
}

test "rounding can hide an opening offer" {
  slip = Slip { prices: [none, 20, 30, 24, 25, 28] }
  expect slip.stories([:fives], [:four]).map(story => story.ask) == [31, 32, 33, 34, 35]
}
