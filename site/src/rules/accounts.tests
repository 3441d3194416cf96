import ./cast { deal_count, person_in }
import ./level { LedgerNumber, Level }
import ./setter { set_puzzle }

test "the accounts of any finished ledger add up every concession, with the least first" (
  level: Level,
  number: LedgerNumber,
) {
  puzzle = set_puzzle(level, number)
  var progress = Progress(puzzle.ledger)
  while not progress.is_finished() {
    if level == :magistrate {
      for person in Person.all { progress.prove_habit(person) }
    }

    for deal in all_deals {
      if progress.settled_story(deal) is none { progress.settle(deal) }
    }
  }

  var given_up = [0; 8], paid = 0, gaps = 0
  for deal in 0..deal_count {
    offers = puzzle.solution.story(deal).offers()
    paid += offers[offers.size - 2]
    gaps += offers[0] - offers[1]
    for at in 2..offers.size {
      maker = person_in(deal, if at % 2 == 0 { :seller } else { :buyer })

      // The last move goes only as far as the standing offer.
      reached = if at == offers.size - 1 { offers[at - 1] } else { offers[at] }
      given_up[Int(maker)] += (reached - offers[at - 2]).abs()
    }
  }

  ranking = accounts(progress)
  expect takings(progress) == paid
  expect ranking.sum(account => account.given_up) == gaps
  expect ranking.map(account => account.given_up) == given_up.sorted()
  for person in Person.all {
    expect ranking.has(Account { person, given_up: given_up[Int(person)] })
  }
}
