// Why settling the sums proves no habit. Both habits in such a deal were proved already, so its
// handshake changes nothing but that deal, and the rest are still only sums.
part of notes

// Whether these deals have been settled truly, and nothing else has been settled or proved.
spec fn has_settled_just(before: Progress, after: Progress, deals: [Deal]) -> Bool {
  identical(after.ledger, before.ledger)
    and (every person: Person { after.proved_habit(person) == before.proved_habit(person) })
    and (every deal: Deal {
      deals.has(deal) or after.settled_story(deal) == before.settled_story(deal)
    })
    and every solution: Solution, deal: Deal {
      if before.ledger.allows(solution) and deals.has(deal) {
        after.settled_story(deal) == solution.story(deal)
      }
    }
}

proof fn settling_one_more(
  ledger: Ledger,
  before: Progress,
  steps: [Step],
  done: [Deal],
  deal: Deal,
) {
  require has_settled_just(before, reached_by(ledger, steps), done)
  require before.is_only_sums(deal) and not done.has(deal)
  claim has_settled_just(before, reached_by(ledger, steps + [Step.deal(deal)]), done + [deal])

  prove reached_by(ledger, steps).is_only_sums(deal)
}
