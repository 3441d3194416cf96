import ../cast { all_deals }
import ../level { LedgerNumber, Level }
import ../setter { set_puzzle }
import ../survey { Survey }

test "settling the sums saves just what Clerk and Shake on it would, deal by deal" (
  level: Level,
  number: LedgerNumber,
  habits: Map<Person, Habit>,
  prices: Map<(Deal, Size), Price>,
  nearly_right: List<(Deal, u8, Bool)>,
  step_count: u8,
) {
  set_time_limit(3m)

  puzzle = set_puzzle(level, number)
  ledger = puzzle.ledger
  var notes = Notes { habits, prices }

  // A random price is seldom right, and seldom even in a blank.
  for (deal, position, is_right) in nearly_right {
    offers = puzzle.solution.story(deal).offers()
    at = Int(position) % offers.size
    notes.write_price(deal, at, if is_right { offers[at] } else { offers[at] % 99 + 1 })
  }

  // Up to eight steps prove anything from nobody to everybody.
  for _ in 0..step_count % 9 {
    if Survey.of(progress_after(ledger, notes.steps())).next_step is some(step) {
      notes.add_step(step)
    }
  }

  progress = progress_after(ledger, notes.steps())
  var by_hand = copy notes, expected = SumsReport { settled: [], left: [] }
  for deal in all_deals {
    if progress.settled_story(deal) is not none { continue }
    var tried = copy by_hand
    tried.habits.clear()
    var rubbed_out = copy tried
    rubbed_out.rub_out(deal)
    if not is_accepted_after_clerk(edit rubbed_out, ledger, deal) { continue }
    if is_accepted_after_clerk(edit tried, ledger, deal) {
      by_hand = Notes { ..tried, habits }
      expected.settled.push(deal)
    } else {
      expected.left.push(deal)
    }
  }

  expect notes.settle_sums(ledger) == expected and notes == by_hand
  expect progress_after(ledger, notes.steps()).settled_count()
    == progress.settled_count() + expected.settled.size
  expect notes.settle_sums(ledger) == SumsReport { ..expected, settled: [] } and notes == by_hand
}

fn is_accepted_after_clerk(edit notes: Notes, ledger: Ledger, deal: Deal) -> Bool {
  notes.ask_clerk(ledger, deal)
  notes.shake_on(ledger, deal) == :accepted
}

test "the clerk leaves a deal that has a wrong price, and keeps the other deals' notes" {
  ledger = set_puzzle(:apprentice, 1).ledger
  var notes = notes_after([:deal(9), :dossier(:ada)])
  notes.write_price(1, 2, 44)
  notes.write_price(0, 3, 35)
  notes.write_habit(:mira, :half)
  before = copy notes
  expect notes.settle_sums(ledger) == SumsReport { settled: [], left: [1] } and notes == before

  notes.write_price(1, 2, 45)
  expect notes.settle_sums(ledger) == SumsReport { settled: [1], left: [] }
  progress = progress_after(ledger, notes.steps())
  expect notes.draft(progress, 1).prices == [50, 30, 45, 31, 40, 33, 35, 36]
  expect notes.prices.keys() == [(0, 3)] and notes.habits.keys() == [:mira]
  expect progress.proved_count() == 3 and notes.hints == 0
}

// Deal 1 has eight offers, and its opening ask of 50 survives.
test "a saved price that has no blank to show in doesn't hold a deal up" {
  ledger = set_puzzle(:apprentice, 1).ledger
  var notes = notes_after([:deal(9), :dossier(:ada)])
  notes.write_price(1, each(0, 8), 7)
  expect notes.settle_sums(ledger) == SumsReport { settled: [1], left: [] }
}
