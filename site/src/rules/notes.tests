import ./setter { set_puzzle }

// Notes that have these steps, and nothing else.
pub fn notes_after(steps: [Step]) -> Notes {
  var notes = Notes()
  for step in steps { notes.add_step(step) }
  notes
}

fn attempt(edit notes: Notes, ledger: Ledger, person: Person, habit: Habit) -> Finding {
  notes.write_habit(person, habit)
  notes.try_proof(ledger, person)
}

test "a proof that a save lists too early is passed over, even once it would be allowed" {
  ledger = set_puzzle(:bookkeeper, 5).ledger
  var notes = json.decode<Notes>(`{"later_steps":["mira"]}`)
  expect progress_after(ledger, notes.steps()).proved_count() == 0
  expect attempt(edit notes, ledger, :ada, :third) is :proved(_)
  expect progress_after(ledger, notes.steps()).proved_habit(:mira) is none
  expect attempt(edit notes, ledger, :mira, :warming) is :proved(_)
  expect progress_after(ledger, notes.steps()).proved_habit(:mira) == :warming
}

// Ada's proof unlocks deal 0, and nothing else does at the start.
test "a save keeps the order of its proofs and handshakes" {
  ledger = set_puzzle(:apprentice, 1).ledger
  (steps, settled_count, saved) = each(
    ([Step.dossier(:ada), :deal(0)], 1, `"settled":[],"later_steps":["ada",0]`),
    ([Step.deal(0), :dossier(:ada)], 0, `"settled":[0],"later_steps":["ada"]`),
  )
  notes = notes_after(steps)
  expect json.encode(notes).contains(saved)

  read_back = json.decode<Notes>(json.encode(notes))
  expect progress_after(ledger, read_back.steps()).settled_count() == settled_count
}
