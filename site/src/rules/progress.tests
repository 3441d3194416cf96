import ./setter { set_puzzle }
import ./slip { Slip }

// Every seller gives two coins and every buyer gives four, so each deal goes 32, 20, 30, 24, 28,
// 28. With only its opening left, a deal also fits a seller who gives four to a buyer who gives
// two.
fn plain_ledger(first: Slip) -> Ledger {
  var slips = [Slip { prices: [32, 20, none, none, none, none] }; deal_count]
  slips[0] = first
  Ledger([:two, :four], slips)
}

const telling = Slip { prices: [32, 20, 30, none, none, none] }

test "a habit that's proved at one stall unlocks the same person's other deals" {
  var progress = Progress(plain_ledger(telling))
  expect not progress.settle(1)
  expect progress.settle(0)
  expect progress.proved_habit(:mira) == :two and progress.proved_habit(:ada) == :four
  expect (progress.proved_count(), progress.settled_count()) == (2, 1)

  open = Set.of([1, 2, 3, 4, 8, 12])
  for deal in 1..deal_count {
    expect (progress.possible_stories(deal).size == 1) == open.has(deal)
  }
}

test "a ledger is solvable only if there's somewhere to begin" {
  expect is_solvable(plain_ledger(telling))
  expect not is_solvable(plain_ledger(Slip { prices: [32, 20, none, none, none, none] }))
}

test "a slip that no story fits can't be settled" {
  var progress = Progress(plain_ledger(Slip { prices: [32, 20, 31, none, none, none] }))
  expect not progress.settle(0)
}

test "two slips that each allow two habits can leave just one" {
  var progress = Progress(set_puzzle(:apprentice, 4).ledger)
  expect progress.habits_in(12, :buyer) == [:mirror, :warming]
  expect progress.habits_in(13, :buyer) == [:two, :warming]
  expect progress.fitting_habits(:dov) == [:warming]
  expect progress.prove_habit(:dov) and progress.proved_habit(:dov) == :warming
  expect (progress.proved_count(), progress.settled_count()) == (1, 0)
}

test "a habit can't be proved while another fits, until a partner's proof rules that out" {
  var progress = Progress(set_puzzle(:bookkeeper, 5).ledger)
  expect progress.fitting_habits(:mira) == [:warming, :outdo]
  expect not progress.prove_habit(:mira) and progress.proved_count() == 0

  expect progress.prove_habit(:ada) and progress.proved_habit(:ada) == :third
  expect progress.fitting_habits(:mira) == [:warming] and progress.proved_habit(:mira) is none
  expect progress.prove_habit(:mira) and progress.proved_habit(:mira) == :warming
}

test "someone whom no habit fits can't be proved" {
  var progress = Progress(plain_ledger(Slip { prices: [32, 20, 31, none, none, none] }))
  expect progress.fitting_habits(:mira).is_empty() and not progress.prove_habit(:mira)
}

// Swapping the two habits throughout fits just as well.
test "the dossiers don't make a ledger with two solutions solvable" {
  blank = Slip { prices: [32, 20, none, none, none, none] }
  expect not is_solvable(plain_ledger(blank), uses_dossiers: true)
}
