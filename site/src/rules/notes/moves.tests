import ../cast { deal_count }
import ../level { LedgerNumber, Level }
import ../setter { set_puzzle }
import ../survey { Survey }

test "hints, handshakes and proofs finish a ledger, whatever its save held" (
  level: Level,
  number: LedgerNumber,
  saved: Notes,
) {
  set_time_limit(3m)

  puzzle = set_puzzle(level, number)
  ledger = puzzle.ledger
  var notes = copy saved
  var progress = progress_after(ledger, notes.steps())
  while Survey.of(progress).next_step is some(step) {
    before = progress.settled_count()
    match step {
      :deal(deal) => {
        for _ in 0..10 {
          notes.write_hint(deal, hint_for(progress, deal, notes.draft(progress, deal)))
        }

        expect notes.shake_on(ledger, deal) == :accepted
      }
      :dossier(person) => {
        expect level == :magistrate
        expect attempt(edit notes, ledger, person, puzzle.solution.habit_of(person)) is :proved(_)
      }
    }

    progress = progress_after(ledger, notes.steps())
    expect progress.settled_count() == before + if step is :deal(_) { 1 } else { 0 }
  }

  expect progress.settled_count() == deal_count
}

test "a habit that doesn't fit is refused by its first slip, crossed off and counted" {
  ledger = set_puzzle(:apprentice, 4).ledger
  var notes = Notes()
  expect notes.try_proof(ledger, :dov) == :nothing_penciled
  expect attempt(edit notes, ledger, :dov, :two) == :ruled_out(:two, 12)
  expect attempt(edit notes, ledger, :dov, :mirror) == :ruled_out(:mirror, 13)
  expect notes == Notes { hints: 2, crosses: Set.of([(:dov, :two), (:dov, :mirror)]) }

  expect attempt(edit notes, ledger, :dov, :warming) == :proved(3)
  expect notes.try_proof(ledger, :dov) == :proved_already
  expect notes.steps() == [:dossier(:dov)] and notes.hints == 2
}
