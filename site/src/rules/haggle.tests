fn offers_of(seller: Habit, buyer: Habit, ask: Price, bid: Price) -> List<Price> {
  Story { seller, buyer, ask, bid }.offers()
}

test "a deal ends when the offers meet" {
  expect offers_of(:two, :four, 32, 20) == [32, 20, 30, 24, 28, 28]
}

test "a deal ends when the offers cross" {
  expect offers_of(:four, :two, 29, 20) == [29, 20, 25, 22, 21]
}

test "the standing offer is paid, whichever side crosses it or meets it" {
  // These go 29 20 25 22 21, then 31 20 29 24 27 28, and then 32 20 30 24 28 28.
  expect Story { seller: :four, buyer: :two, ask: 29, bid: 20 }.price() == 22
  expect Story { seller: :two, buyer: :four, ask: 31, bid: 20 }.price() == 27
  expect Story { seller: :two, buyer: :four, ask: 32, bid: 20 }.price() == 28
}

test "a buyer who opens above the ask pays the ask" {
  expect Story { seller: :two, buyer: :two, ask: 20, bid: 25 }.price() == 20
}

test "opening offers that already meet leave nothing to haggle over" {
  expect offers_of(:two, :two, 20, 20) == [20, 20]
}

test "half the gap rounds up, and a third rounds down but never to nothing" {
  expect offers_of(:half, :third, 41, 20) == [41, 20, 30, 23, 26, 24, 25, 25]
}

test "a mirror gives 3 at first, and then what the other side gave" {
  expect offers_of(:mirror, :warming, 32, 20) == [32, 20, 29, 21, 28, 23, 26, 26]
  expect offers_of(:cooling, :mirror, 40, 20) == [40, 20, 35, 25, 31, 29, 28]
}

test "one better gives 1 at first, and then 1 more than the other side" {
  expect offers_of(:outdo, :outdo, 35, 20) == [35, 20, 34, 22, 31, 26, 26]
}

test "round fives always moves, even from a multiple of 5" {
  expect offers_of(:fives, :fives, 43, 20) == [43, 20, 40, 25, 35, 30, 30]
  expect offers_of(:fives, :fives, 35, 19) == [35, 19, 30, 20, 25, 25]
}

test "a tenth is of one's own last offer, rounded up" {
  expect offers_of(:tithe, :tithe, 51, 30) == [51, 30, 45, 33, 40, 37, 36]
}

test "an offer stops at 1 coin, and at 99" {
  expect offers_of(:four, :two, 3, 1) == [3, 1, 1]
  expect offers_of(:warming, :four, 99, 96) == [99, 96, 98, 99]
}

// One person's move, from the words on their card alone, which are all that a player has to go by.
// So if a card is reworded, its move here has to be read again. It counts coins where the code
// divides.
fn plain_concession(card: Str, own: Int, gap: Int, direction: Int, made: [Int]) -> Int {
  earlier_moves = made.size / 2
  var coins = 1
  match card {
    "Gives up 2 coins every time." => coins = 2
    "Gives up 4 coins every time." => coins = 4
    "Gives up half the gap, rounded up." => while coins * 2 < gap { coins += 1 }
    "Matches the other side’s last concession, or gives 3 if there’s none yet." =>
      coins = made.last() else 3
    "Gives up 1 coin, then 2, then 3." => coins = earlier_moves + 1
    "Moves on to the next multiple of 5." => while (own + direction * coins) % 5 != 0 { coins += 1 }
    "Gives up a third of the gap, rounded down, but at least 1." => while (coins + 1) * 3 <= gap {
      coins += 1
    }
    "Gives 1 more than the other side last did, or 1 if they haven’t yet." => if made.last()
        is some(theirs) {
      coins = theirs + 1
    }
    "Gives up 5 coins, then 4, then 3." => if earlier_moves < 5 { coins = 5 - earlier_moves }
    "Gives up a tenth of their own last offer, rounded up." => while coins * 10 < own { coins += 1 }
    else => panic("nothing shows that this card is true: {card}")
  }

  coins
}

fn plain_offers(story: Story) -> List<Int> {
  var ask: Int = story.ask, bid: Int = story.bid, made = List<Int>()
  var offers: List<Int> = [ask, bid]
  while bid < ask {
    if made.size % 2 == 0 {
      made.push(plain_concession(story.seller.rule, ask, ask - bid, -1, made))
      ask -= made[made.size - 1]
      offers.push(max(ask, 1))
    } else {
      made.push(plain_concession(story.buyer.rule, bid, ask - bid, 1, made))
      bid += made[made.size - 1]
      offers.push(min(bid, 99))
    }
  }

  offers
}

test "every pair of habits haggles as the cards say" {
  for seller in Habit.all {
    for buyer in Habit.all {
      for ask in 1..=99 {
        for bid in 1..=99 by 7 {
          story = Story { seller, buyer, ask, bid }
          expect story.offers().map(offer => Int(offer)) == plain_offers(story)
        }
      }
    }
  }
}
