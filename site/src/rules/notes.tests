import ./cast { deal_count }
import ./level { LedgerNumber, Level }
import ./setter { set_puzzle }
import ./survey { Survey }

test "hints and handshakes finish a ledger, whatever its save held" (
  level: Level,
  number: LedgerNumber,
  habits: Map<Person, Habit>,
  prices: Map<(Deal, Size), Price>,
  settled: List<Deal>,
  crosses: Set<(Person, Habit)>,
) {
  set_time_limit(3m)

  ledger = set_puzzle(level, number).ledger
  var notes = Notes { habits, prices, settled, crosses }
  var progress = progress_after(ledger, settled)
  while Survey.of(progress).next_deal is some(deal) {
    for _ in 0..10 {
      notes.write_hint(deal, hint_for(progress, deal, notes.draft(progress, deal)))
    }

    before = progress.settled_count()
    expect notes.shake_on(ledger, deal) == :accepted
    progress = progress_after(ledger, notes.settled)
    expect progress.settled_count() == before + 1
  }

  expect progress.settled_count() == deal_count
}

test "crossing off the penciled habit clears the pencil, and penciling it in restores it" {
  var notes = Notes {}
  notes.write_habit(:otto, :fives)
  notes.cross_off(:otto, :half)
  notes.cross_off(:ada, :fives)
  expect notes.habits.get(:otto) == :fives
  notes.cross_off(:otto, :fives)
  expect notes.habits.is_empty() and notes.crosses.size == 3

  notes.write_habit(:otto, :fives)
  notes.restore(:otto, :half)
  expect notes.habits.get(:otto) == :fives and notes.crosses.keys() == [(:ada, :fives)]
}
