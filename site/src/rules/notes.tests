import ./cast { all_deals, deal_count }
import ./level { LedgerNumber, Level }
import ./setter { set_puzzle }
import ./survey { Survey }

test "hints, handshakes and proofs finish a ledger, whatever its save held" (
  level: Level,
  number: LedgerNumber,
  habits: Map<Person, Habit>,
  prices: Map<(Deal, Size), Price>,
  settled: List<Deal>,
  later_steps: List<Step>,
  crosses: Set<(Person, Habit)>,
) {
  set_time_limit(3m)

  puzzle = set_puzzle(level, number)
  ledger = puzzle.ledger
  var notes = Notes { habits, prices, settled, later_steps, crosses }
  var progress = progress_after(ledger, notes.steps())
  while Survey.of(progress).next_step is some(step) {
    before = progress.settled_count()
    match step {
      :deal(deal) => {
        for _ in 0..10 {
          notes.write_hint(deal, hint_for(progress, deal, notes.draft(progress, deal)))
        }

        expect notes.shake_on(ledger, deal) == :accepted
      }
      :dossier(person) => {
        expect level == :magistrate
        expect attempt(edit notes, ledger, person, puzzle.solution.habit_of(person)) is :proved(_)
      }
    }

    progress = progress_after(ledger, notes.steps())
    expect progress.settled_count() == before + if step is :deal(_) { 1 } else { 0 }
  }

  expect progress.settled_count() == deal_count
}

test "crossing off the penciled habit clears the pencil, and penciling it in restores it" {
  var notes = Notes {}
  notes.write_habit(:otto, :fives)
  notes.cross_off(:otto, :half)
  notes.cross_off(:ada, :fives)
  expect notes.habits.get(:otto) == :fives
  notes.cross_off(:otto, :fives)
  expect notes.habits.is_empty() and notes.crosses.size == 3

  notes.write_habit(:otto, :fives)
  notes.restore(:otto, :half)
  expect notes.habits.get(:otto) == :fives and notes.crosses.keys() == [(:ada, :fives)]
}

fn attempt(edit notes: Notes, ledger: Ledger, person: Person, habit: Habit) -> Finding {
  notes.write_habit(person, habit)
  notes.try_proof(ledger, person)
}

test "a habit that doesn't fit is refused by its first slip, crossed off and counted" {
  ledger = set_puzzle(:apprentice, 4).ledger
  var notes = Notes {}
  expect notes.try_proof(ledger, :dov) == :nothing_penciled
  expect attempt(edit notes, ledger, :dov, :two) == :ruled_out(:two, 12)
  expect attempt(edit notes, ledger, :dov, :mirror) == :ruled_out(:mirror, 13)
  expect notes == Notes { hints: 2, crosses: Set.of([(:dov, :two), (:dov, :mirror)]) }

  expect attempt(edit notes, ledger, :dov, :warming) == :proved(3)
  expect notes.try_proof(ledger, :dov) == :proved_already
  expect notes.steps() == [:dossier(:dov)] and notes.hints == 2
}

test "a proof that a save lists too early is passed over, even once it would be allowed" {
  ledger = set_puzzle(:bookkeeper, 5).ledger
  var notes = json.decode<Notes>(`{"later_steps":["mira"]}`)
  expect progress_after(ledger, notes.steps()).proved_count() == 0
  expect attempt(edit notes, ledger, :ada, :third) is :proved(_)
  expect progress_after(ledger, notes.steps()).proved_habit(:mira) is none
  expect attempt(edit notes, ledger, :mira, :warming) is :proved(_)
  expect progress_after(ledger, notes.steps()).proved_habit(:mira) == :warming
}

// Ada's proof unlocks deal 0, and nothing else does at the start.
test "a save keeps the order of its proofs and handshakes" {
  ledger = set_puzzle(:apprentice, 1).ledger
  (steps, settled_count, saved) = each(
    ([Step.dossier(:ada), :deal(0)], 1, `"settled":[],"later_steps":["ada",0]`),
    ([Step.deal(0), :dossier(:ada)], 0, `"settled":[0],"later_steps":["ada"]`),
  )
  var notes = Notes {}
  for step in steps { notes.add_step(step) }
  expect json.encode(notes).contains(saved)

  read_back = json.decode<Notes>(json.encode(notes))
  expect progress_after(ledger, read_back.steps()).settled_count() == settled_count
}

test "settling the sums saves just what Clerk and Shake on it would, deal by deal" (
  level: Level,
  number: LedgerNumber,
  habits: Map<Person, Habit>,
  prices: Map<(Deal, Size), Price>,
  nearly_right: List<(Deal, u8, Bool)>,
  step_count: u8,
) {
  set_time_limit(3m)

  puzzle = set_puzzle(level, number)
  ledger = puzzle.ledger
  var notes = Notes { habits, prices }

  // A random price is seldom right, and seldom even in a blank.
  for (deal, position, is_right) in nearly_right {
    offers = puzzle.solution.story(deal).offers()
    at = Int(position) % offers.size
    notes.write_price(deal, at, if is_right { offers[at] } else { offers[at] % 99 + 1 })
  }

  // Up to eight steps prove anything from nobody to everybody.
  for _ in 0..step_count % 9 {
    if Survey.of(progress_after(ledger, notes.steps())).next_step is some(step) {
      notes.add_step(step)
    }
  }

  progress = progress_after(ledger, notes.steps())
  var by_hand = copy notes, expected = SumsReport { settled: [], left: [] }
  for deal in all_deals {
    if progress.settled_story(deal) is not none { continue }
    var tried = copy by_hand
    tried.habits.clear()
    var rubbed_out = copy tried
    rubbed_out.rub_out(deal)
    if not is_accepted_after_clerk(edit rubbed_out, ledger, deal) { continue }
    if is_accepted_after_clerk(edit tried, ledger, deal) {
      by_hand = Notes { ..tried, habits }
      expected.settled.push(deal)
    } else {
      expected.left.push(deal)
    }
  }

  expect notes.settle_sums(ledger) == expected and notes == by_hand
  expect progress_after(ledger, notes.steps()).settled_count()
    == progress.settled_count() + expected.settled.size
  expect notes.settle_sums(ledger) == SumsReport { ..expected, settled: [] } and notes == by_hand
}

fn is_accepted_after_clerk(edit notes: Notes, ledger: Ledger, deal: Deal) -> Bool {
  notes.do_sums(ledger, deal)
  notes.shake_on(ledger, deal) == :accepted
}

test "the clerk leaves a deal that has a wrong price, and keeps the other deals' notes" {
  ledger = set_puzzle(:apprentice, 1).ledger
  var notes = Notes { settled: [9], later_steps: [:dossier(:ada)] }
  notes.write_price(1, 2, 44)
  notes.write_price(0, 3, 35)
  notes.write_habit(:mira, :half)
  before = copy notes
  expect notes.settle_sums(ledger) == SumsReport { settled: [], left: [1] } and notes == before

  notes.write_price(1, 2, 45)
  expect notes.settle_sums(ledger) == SumsReport { settled: [1], left: [] }
  progress = progress_after(ledger, notes.steps())
  expect notes.draft(progress, 1).prices == [50, 30, 45, 31, 40, 33, 35, 36]
  expect notes.prices.keys() == [(0, 3)] and notes.habits.keys() == [:mira]
  expect progress.proved_count() == 3 and notes.hints == 0
}

// Deal 1 has eight offers, and its opening ask of 50 survives.
test "a saved price that has no blank to show in doesn't hold a deal up" {
  ledger = set_puzzle(:apprentice, 1).ledger
  var notes = Notes { settled: [9], later_steps: [:dossier(:ada)] }
  notes.write_price(1, each(0, 8), 7)
  expect notes.settle_sums(ledger) == SumsReport { settled: [1], left: [] }
}
