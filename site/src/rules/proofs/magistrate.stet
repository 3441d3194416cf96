// Why one try for each person shows that a lone proof is never enough. Until that proof, no
// handshake is accepted. After it, no handshake gets past a player who made it and has run out of
// open deals.
part of magistrate

// Whether this player has proved this person if they could at the start, and has no deal to settle.
spec fn is_furthest(player: Progress, ledger: Ledger, person: Person) -> Bool {
  identical(player.ledger, ledger)
    and player.has_no_open_deal()
    and (if Progress(ledger).can_prove(person) { player.proved_habit(person) is not none })
}

proof fn vague_slip_is_locked(progress: Progress, deal: Deal) {
  require progress.leaves_in_doubt(deal, :seller)
  claim not progress.has_one_story(deal)
}

proof fn stays_behind(
  ledger: Ledger,
  person: Person,
  furthest: Progress,
  solution: Solution,
  steps: [Step],
) {
  require starts_vague(ledger) and is_furthest(furthest, ledger, person)
  require ledger.allows(solution) and has_lone_proof(steps, person)
  claim identical(reached_by(ledger, steps).ledger, ledger)
  claim if steps.count(step => step is :dossier(_)) == 0 {
    identical(reached_by(ledger, steps), Progress(ledger))
  }

  claim furthest.covers(reached_by(ledger, steps))

  if steps.last() is some(last) {
    earlier = steps[..steps.size - 1]
    prove steps == earlier + [last]
    stays_behind(ledger, person, furthest, solution, earlier)
    before = reached_by(ledger, earlier)
    if last is :deal(deal) {
      vague_slip_is_locked(Progress(ledger), deal)
      if before.has_one_story(deal) {
        stays_open(before, furthest, solution, deal)
        prove furthest.settled_story(deal) is not none
      }
    }
  }
}

proof fn lone_proof_falls_short(ledger: Ledger, person: Person, furthest: Progress) {
  require starts_vague(ledger) and is_furthest(furthest, ledger, person)
  require not furthest.is_finished()
  claim needs_more_than(ledger, person)

  prove every solution: Solution, steps: List<Step> {
    if ledger.allows(solution) and has_lone_proof(steps, person) {
      not reached_by(ledger, steps).is_finished()
    }
  } by {
    stays_behind(ledger, person, furthest, solution, steps)
  }
}
