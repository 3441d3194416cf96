import ./notes { Notes }
import ./setter { set_puzzle }
import ./step { Step, progress_after }

// In this ledger only deal 9 starts open. It's between Otto and Cleo, and reads 51, 38, 50, 39, 45,
// 44 and a blank. Deal 1 is between Otto and Ada, and reads 50, 30, _, 31, _, 33, _, _.
fn progress_with(settled: [Deal]) -> Progress {
  progress_after(set_puzzle(:apprentice, 1).ledger, settled.map(deal => Step.deal(deal)))
}

fn verdict_on(progress: Progress, notes: Notes, deal: Deal) -> Verdict {
  judge(progress, deal, notes.draft(progress, deal))
}

test "a verdict names the first thing that's wrong or missing" {
  progress = progress_with([])
  var notes = Notes()
  expect verdict_on(progress, notes, 9) == :blank(6)
  notes.write_price(9, 6, 45)
  expect verdict_on(progress, notes, 9) == :faulty(6, :wrong_way)
  notes.write_price(9, 6, 40)
  expect verdict_on(progress, notes, 9) == :no_habit(:seller)
  notes.write_habit(:otto, :fives)
  expect verdict_on(progress, notes, 9) == :no_habit(:buyer)
  notes.write_habit(:cleo, :warming)
  expect verdict_on(progress, notes, 9) is :faulty(5, :against_habit(:warming, _))
  notes.write_habit(:cleo, :mirror)
  expect verdict_on(progress, notes, 9) == :accepted
}

test "the true story of a locked deal is accepted only once it's unlocked" {
  var notes = Notes()
  notes.write_habit(:otto, :fives)
  notes.write_habit(:ada, :warming)
  for (at, price) in [(2, 45), (4, 40), (6, 35), (7, 36)] { notes.write_price(1, at, price) }
  expect verdict_on(progress_with([]), notes, 1) == :not_alone
  expect verdict_on(progress_with([9]), notes, 1) == :accepted
}

test "notes can't overwrite a surviving price or a proved habit" {
  var notes = Notes()
  notes.write_price(1, 0, 77)
  notes.write_habit(:otto, :two)
  draft = notes.draft(progress_with([9]), 1)
  expect draft.prices[0] == 50 and draft.seller == :fives
}

test "saved notes can't settle a deal that's locked" {
  expect progress_with([1]).settled_count() == 0
  expect progress_with([9, 1]).settled_count() == 2
}
