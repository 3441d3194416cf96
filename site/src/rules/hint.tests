import ./cast { all_deals, person_in }
import ./level { LedgerNumber, Level }
import ./notes { notes_after }
import ./setter { set_puzzle }
import ./step { Step, progress_after }
import ./survey { Survey }
import ./verdict { judge }

test "hints lead from any mess to a deal that's accepted" (
  level: Level,
  number: LedgerNumber,
  seller: Habit?,
  buyer: Habit?,
  scribbles: [Price?; 8],
) {
  // A magistrate has no open deal until someone is proved.
  ledger = set_puzzle(level, number).ledger
  var proofs = List<Step>()
  while Survey.of(progress_after(ledger, proofs)).next_step is some(:dossier(person)) {
    proofs.push(:dossier(person))
  }

  var notes = notes_after(proofs)
  progress = progress_after(ledger, notes.steps())
  deal = all_deals.first_where(it => progress.possible_stories(it).size == 1)
    else panic("no deal is open")

  notes.write_habit(person_in(deal, :seller), seller)
  notes.write_habit(person_in(deal, :buyer), buyer)
  for at, price in scribbles { notes.write_price(deal, at, price) }

  // At worst, two habits are ruled out, six prices are mended, and two habits are given.
  for _ in 0..10 { _ = notes.take_hint(progress.ledger, deal) }

  expect hint_for(progress, deal, notes.draft(progress, deal)) == :nothing_wrong
  expect judge(progress, deal, notes.draft(progress, deal)) == :accepted
}
