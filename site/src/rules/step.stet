// The two ways to get on with a ledger, and how far a list of such steps takes a player.
import json { Json }
import ./cast { Deal, Person }
import ./ledger { Ledger }
import ./progress { Progress }

// A deal to settle, or someone whose habit is to be proved in their dossier.
pub type Step = deal(Deal) | dossier(Person)

// A save has just the deal's number or the person's name.
pub Step is Json { tag = :untagged }

// Each step is proved afresh, so no saved text can make a wrong habit count as proved.
pub fn progress_after(ledger: Ledger, steps: [Step]) -> Progress {
  claim identical(result.ledger, ledger)
  claim identical(result, reached_by(ledger, steps))

  var progress = Progress(ledger)
  for done, step in steps {
    // The loop follows `reached_by`, one step at a time.
    invariant identical(progress, reached_by(ledger, steps[..done]))

    match step {
      :deal(deal) => progress.settle(deal)
      :dossier(person) => progress.prove_habit(person)
    }
  }

  progress
}

// Where a player stood just after the last of these steps.
pub spec fn reached_by(ledger: Ledger, steps: [Step]) -> Progress {
  last = steps.last() else return Progress(ledger)
  var progress = reached_by(ledger, steps[..steps.size - 1])
  match last {
    :deal(deal) => progress.settle(deal)
    :dossier(person) => progress.prove_habit(person)
  }

  progress
}
