// What makes a ledger hard enough for a magistrate.
import ./cast { Person, all_deals, deal_count }
import ./ledger { Ledger }
import ./progress { Progress }

pub fn suits_magistrate(ledger: Ledger) -> Bool {
  start = Progress(ledger)
  Person.all.count(person => not start.is_provable(person)) >= 2
    and all_deals.all(deal => start.in_doubt(deal).size == 2)
    // No deal is open, so a lone proof would have to come first.
    and Person.all.all(person => not after_one_proof(ledger, person).is_finished())
}

// As far as handshakes can take a player who begins by proving this person.
fn after_one_proof(ledger: Ledger, person: Person) -> Progress {
  var progress = Progress(ledger)
  progress.prove_habit(person)
  loop {
    var has_settled_any = false
    for deal in 0..deal_count {
      if progress.settled_story(deal) is none and progress.settle(deal) { has_settled_any = true }
    }

    if not has_settled_any { return progress }
  }
}
