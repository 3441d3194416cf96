import codec
import sha256 { Sha256 }
import ./tearing { most_offers }

fn open_deals(progress: Progress) -> List<Deal> {
  var open = List<Deal>()
  for deal in 0..deal_count {
    is_settled = progress.settled_story(deal) is not none
    if not is_settled and progress.possible_stories(deal).size == 1 { open.push(deal) }
  }

  open
}

test "every ledger can be set, suits its level, fits its slips, and leaves something to restore" {
  set_time_limit(10m)

  for level in Level.all {
    for number in 1..=999 {
      puzzle = set_puzzle(level, number)
      expect puzzle.ledger.habits.size == [6, 8, 10, 8][Int(level)]
      expect puzzle.ledger.slips.any(slip => slip.prices[..2].has(none))
        == (level is :bookkeeper | :auditor)
      for deal, slip in puzzle.ledger.slips {
        expect 4 <= slip.prices.size <= most_offers
        expect slip.prices.has(none)
        expect slip.prices[0] is not none or slip.prices[1] is not none

        // The cards don't mention the limits of 1 and 99, so no deal may depend on them.
        expect puzzle.solution.story(deal).offers().all(offer => 1 < offer < 99)
      }
    }
  }
}

type HandshakeLevel = Level where it != :magistrate

test "handshakes alone finish the first three levels, whichever open deal is chosen" (
  level: HandshakeLevel,
  number: LedgerNumber,
  seed: u32,
) {
  puzzle = set_puzzle(level, number)
  var progress = Progress(puzzle.ledger), rng = random.new(seed)
  for _ in 0..deal_count {
    deal = rng.choice(open_deals(progress)) else panic("no deal is open")
    expect progress.settle(deal)
  }

  expect progress.is_finished()
  for person in Person.all {
    expect progress.proved_habit(person) == puzzle.solution.habit_of(person)
  }
}

test "at the first three levels, most deals start locked, and there's always one that doesn't" {
  set_time_limit(10m)

  level = each(Level.apprentice, :bookkeeper, :auditor)
  for number in 1..=999 {
    expect 1 <= open_deals(Progress(set_puzzle(level, number).ledger)).size <= 5
  }
}

// Saved games and shared links name a ledger by its level and number alone.
test "a ledger's number always gives the same ledger" {
  apprentice = set_puzzle(:apprentice, 1)
  expect apprentice.solution.habits
    == [:half, :fives, :mirror, :half, :warming, :warming, :mirror, :four]
  expect apprentice.ledger.slips[9].prices == [51, 38, 50, 39, 45, 44, none]
  expect set_puzzle(:bookkeeper, 1).ledger.slips[2].prices == [50, none, none, 43, none, 45, none]
  expect set_puzzle(:auditor, 1).ledger.slips[15].prices == [45, none, none, 29, none, 33, none]
}

// A digest of all of a level's ledgers: the habits on the list, every slip, and the answer.
fn fingerprint(level: Level) -> Text {
  var digest = Sha256()
  for number in 1..=999 {
    puzzle = set_puzzle(level, number)
    digest.add("{puzzle.ledger.habits.map(habit => habit.name).join(" ")}\n")
    for deal, slip in puzzle.ledger.slips {
      story = puzzle.solution.story(deal)
      digest.add("{slip.prices.map(price => "{price else 0}").join(" ")}\n")
      digest.add("{story.seller.name} {story.buyer.name} {story.ask} {story.bid}\n")
    }
  }

  codec.hex(digest.digest()[..8])
}

// If this fails, people's saves and links would open other ledgers than they were made for. So
// don't paste in the new digest: undo the change, or offer the new ledgers as a level of their own.
test "no ledger of any level has changed since it was published" {
  set_time_limit(10m)

  (level, published) = each(
    (Level.apprentice, "a069d8853b4aa5ed"),
    (Level.bookkeeper, "5599f43f923bc819"),
    (Level.auditor, "1e7ca8e5ed12ef1c"),
    (Level.magistrate, "0d6ec7bab5fab6a6"),
  )
  expect fingerprint(level) == published
}
