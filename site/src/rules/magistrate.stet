// What makes a ledger hard enough for a magistrate.
import ./cast { Deal, Person, all_deals, deal_count, person_in }
import ./habit { Habit, Side }
import ./ledger { Ledger, Solution }
import ./progress { Progress, stays_open }
import ./step { Step, reached_by }

part proofs/magistrate

// Whether no single slip gives away anyone's habit at the start.
pub spec fn starts_vague(ledger: Ledger) -> Bool {
  every deal: Deal, side: Side { Progress(ledger).leaves_in_doubt(deal, side) }
}

// Whether at least two people can't be proved at the start.
pub spec fn has_two_latecomers(ledger: Ledger) -> Bool {
  any one: Person, other: Person {
    one != other and not Progress(ledger).can_prove(one) and not Progress(ledger).can_prove(other)
  }
}

// Whether these steps are all handshakes, apart from at most one proof, which is of this person.
spec fn has_lone_proof(steps: [Step], person: Person) -> Bool {
  steps.count(step => step is :dossier(_)) <= 1
    and every step in steps { step is :deal(_) or step == :dossier(person) }
}

// Whether no order of handshakes finishes the ledger, with just one proof of this person.
pub spec fn needs_more_than(ledger: Ledger, person: Person) -> Bool {
  opaque
  every solution: Solution, steps: List<Step> {
    if ledger.allows(solution) and has_lone_proof(steps, person) {
      not reached_by(ledger, steps).is_finished()
    }
  }
}

pub fn suits_magistrate(ledger: Ledger) -> Bool {
  claim if result { starts_vague(ledger) and has_two_latecomers(ledger) }
  claim every person: Person {
    if result { needs_more_than(ledger, person) }
  }

  start = Progress(ledger)
  latecomers = Person.all.filter(person => not start.is_provable(person))
  if latecomers.size < 2 { return false }
  prove latecomers[0] != latecomers[1]
    and not start.can_prove(latecomers[0])
    and not start.can_prove(latecomers[1])
  for deal in 0..deal_count {
    invariant every done: Deal, side: Side { done >= deal or start.leaves_in_doubt(done, side) }

    if start.habits_in(deal, :seller).size < 2 or start.habits_in(deal, :buyer).size < 2 {
      return false
    }
  }

  for done, person in Person.all {
    invariant every earlier in 0..done { needs_more_than(ledger, Person.all[earlier]) }

    // No deal is open, so a lone proof would have to come first.
    furthest = after_one_proof(ledger, person)
    if furthest.is_finished() { return false }
    proof lone_proof_falls_short(ledger, person, furthest)
  }

  true
}

// As far as handshakes can take a player who begins by proving this person.
fn after_one_proof(ledger: Ledger, person: Person) -> Progress {
  claim is_furthest(result, ledger, person)

  var progress = Progress(ledger)
  progress.prove_habit(person)
  loop {
    var has_settled_any = false
    for deal in 0..deal_count {
      invariant if Progress(ledger).can_prove(person) { progress.proved_habit(person) is not none }
      invariant every done: Deal {
        has_settled_any or done >= deal or not progress.is_open(done)
      }

      if progress.settled_story(deal) is none and progress.settle(deal) { has_settled_any = true }
    }

    if not has_settled_any { return progress }
  }
}
