// Why settling the sums proves no habit, and changes no price. Both habits in such a deal were
// proved already, so its handshake changes nothing but that deal, and the rest are still only sums.
part of notes

// Whether these deals have been settled truly, and nothing else has been settled or proved.
spec fn has_settled_just(before: Progress, after: Progress, deals: [Deal]) -> Bool {
  identical(after.ledger, before.ledger)
    and (every person: Person { after.proved_habit(person) == before.proved_habit(person) })
    and (every deal: Deal {
      deals.has(deal) or after.settled_story(deal) == before.settled_story(deal)
    })
    and every story: Story, deal: Deal {
      if before.could_be(deal, story) and deals.has(deal) { after.settled_story(deal) == story }
    }
}

proof fn settling_one_more(
  ledger: Ledger,
  before: Progress,
  steps: [Step],
  done: [Deal],
  deal: Deal,
) {
  require has_settled_just(before, reached_by(ledger, steps), done)
  require before.is_only_sums(deal) and not done.has(deal)
  claim has_settled_just(before, reached_by(ledger, steps + [Step.deal(deal)]), done + [deal])

  prove reached_by(ledger, steps).is_only_sums(deal)
}

// A settled deal shows its story, which has the prices that were penciled there.
proof fn settling_keeps_prices(
  earlier: Notes,
  before: Progress,
  later: Notes,
  after: Progress,
  deals: [Deal],
) {
  require has_settled_just(before, after, deals)
  require every deal in deals { earlier.is_on_track(before, deal) }
  require every place: (Deal, Size) {
    deals.has(place.0) or later.prices.get(place) == earlier.prices.get(place)
  }

  claim later.keeps_prices_of(after, earlier, before)

  prove every deal: Deal {
    deals.has(deal) or later.draft(after, deal).prices == earlier.draft(before, deal).prices
  }

  prove every deal in deals {
    after.settled_story(deal) is some(story) and earlier.draft(before, deal).has_prices_of(story)
  }
}
