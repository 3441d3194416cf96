// Settle the sums, the move that has the clerk settle every deal that's only sums.
part of notes

// What the clerk did with the deals that were only sums. Both lists are in the board's order.
pub data SumsReport { settled: List<Deal>, left: List<Deal> }

// Settles every deal that's only sums, and leaves any that has a wrong price penciled in.
pub fn Notes.settle_sums(edit self, ledger: Ledger) -> SumsReport {
  spec before = progress_after(ledger, old @steps())
  claim @keeps_prices_of(reached_by(ledger, @steps()), old self, before)
  claim result.settled == before.only_sums().filter(deal => not result.left.has(deal))
  claim result.left.all_distinct(deal => deal)

  // A deal is left just when it's only sums, and shows a price that isn't the true one.
  claim every solution: Solution, deal: Deal {
    if ledger.allows(solution) {
      result.left.has(deal)
        == (before.is_only_sums(deal)
          and not (old self).draft(before, deal).has_prices_of(solution.story(deal)))
    }
  }

  claim @steps() == old @steps() + result.settled.map(deal => Step.deal(deal))

  // When these notes are next read, each settled deal has its true story, as it would by hand.
  claim if progress_after(ledger, @steps()) returns after {
    every solution: Solution, deal: Deal {
      if ledger.allows(solution) and result.settled.has(deal) {
        after.settled_story(deal) == solution.story(deal)
      }
    }
  }

  // No other deal is touched, no habit is proved, and it costs no hint.
  claim every deal: Deal {
    result.settled.has(deal)
      or reached_by(ledger, @steps()).settled_story(deal) == before.settled_story(deal)
  }

  claim every place: (Deal, Size) {
    @prices.get(place) == if result.settled.has(place.0) { none } else { old @prices.get(place) }
  }

  claim every person: Person {
    reached_by(ledger, @steps()).proved_habit(person) == before.proved_habit(person)
  }

  claim @habits == old @habits and @crosses == old @crosses and @hints == old @hints

  progress = progress_after(ledger, @steps())
  left = @miswritten_sums(progress)
  deals = progress.only_sums().filter(deal => not left.has(deal))
  for done, deal in deals {
    // So far, just the deals that are done have been settled and rubbed out.
    invariant has_settled_just(before, reached_by(ledger, @steps()), deals[..done])
    invariant every place: (Deal, Size) {
      @prices.get(place) == if deals[..done].has(place.0) { none } else { old @prices.get(place) }
    }

    proof settling_one_more(ledger, before, @steps(), deals[..done], deal)
    @record_handshake(deal)
  }

  proof settling_keeps_prices(old self, before, self, reached_by(ledger, @steps()), deals)
  SumsReport { settled: deals, left }
}

// The deals that are only sums, but show a price that no story of theirs has. A mistake may not be
// marked until the offers before it are in, so this can't go by `Draft.first_fault`.
fn Notes.miswritten_sums(self, progress: Progress) -> List<Deal> {
  claim result.all_distinct(deal => deal)
  claim every deal: Deal {
    result.has(deal) == (progress.is_only_sums(deal) and not @is_on_track(progress, deal))
  }

  var found = List<Deal>()
  sums = progress.only_sums()
  for done, deal in sums {
    invariant every other: Deal {
      found.has(other) == (sums[..done].has(other) and not @is_on_track(progress, other))
    }

    // The prices that show are read as if they had all survived on a slip, since `Slip.fits` checks
    // a story against prices alone. The habits need no check, as both are proved.
    written = Slip { prices: @draft(progress, deal).prices }
    if not progress.possible_stories(deal).any(story => written.fits(story)) { found.push(deal) }
  }

  found
}

// Whether some story of this deal has every price that shows in it.
spec fn Notes.is_on_track(self, progress: Progress, deal: Deal) -> Bool {
  any story: Story {
    progress.could_be(deal, story) and @draft(progress, deal).has_prices_of(story)
  }
}

// Whether every price that showed in the earlier notes, in any deal, shows the same in these.
// A deal's own Clerk promises this too.
spec fn Notes.keeps_prices_of(self, after: Progress, earlier: Notes, before: Progress) -> Bool {
  every deal: Deal, at: Size {
    if earlier.draft(before, deal).prices.get(at) is some(some(price)) {
      @draft(after, deal).prices.get(at) == some(some(price))
    }
  }
}
