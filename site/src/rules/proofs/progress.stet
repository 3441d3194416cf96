// Why the order of play doesn't matter. Take any player who has nothing left to do. Whenever
// `is_solvable` settles a deal, that player knows at least as much, so the deal has one story for
// them too, and they must have settled it. The same goes for a habit that it proves in a
// dossier. So if `is_solvable` finishes the ledger, they have too.
part of progress

// Whether this player has settled and proved all that the other has.
pub spec fn Progress.covers(self, other: Progress) -> Bool {
  (every deal: Deal {
    other.settled_story(deal) is none or @settled_story(deal) is not none
  })
    and every person: Person {
      other.proved_habit(person) is none or @proved_habit(person) is not none
    }
}

// Whether every player who plays on to an end gets at least this far, whatever order they choose.
spec fn Progress.is_unavoidable(self, uses_dossiers: Bool) -> Bool {
  every solution: Solution, player: Progress {
    if @ledger.allows(solution)
        and identical(player.ledger, @ledger)
        and player.is_at_an_end(uses_dossiers) {
      player.covers(self)
    }
  }
}

// Knowing more never locks a deal.
pub proof fn stays_open(behind: Progress, ahead: Progress, solution: Solution, deal: Deal) {
  require identical(ahead.ledger, behind.ledger) and behind.ledger.allows(solution)
  require ahead.covers(behind) and behind.has_one_story(deal)
  claim ahead.has_one_story(deal)

  // The true story is still there.
  prove ahead.could_be(deal, solution.story(deal))

  // No other story has appeared.
  prove every story: Story {
    if ahead.could_be(deal, story) { behind.could_be(deal, story) }
  }
}

proof fn open_deal_is_unavoidable(progress: Progress, deal: Deal, uses_dossiers: Bool) {
  require progress.is_unavoidable(uses_dossiers)
  claim every solution: Solution, player: Progress {
    if progress.ledger.allows(solution)
        and identical(player.ledger, progress.ledger)
        and player.is_at_an_end(uses_dossiers)
        and progress.is_open(deal) {
      player.settled_story(deal) is not none
    }
  } by {
    // The deal has one story for the player too, and they've left no such deal unsettled.
    stays_open(progress, player, solution, deal)
  }
}

// A habit that fits is on the list, since everyone has a slip.
proof fn fitting_is_listed(progress: Progress, person: Person, habit: Habit) {
  claim if progress.fits(person, habit) { progress.could_have(person, habit) }
}

proof fn true_habit_fits(progress: Progress, solution: Solution, person: Person) {
  require progress.ledger.allows(solution)
  claim progress.fits(person, solution.habit_of(person))
}

// Knowing more never makes another habit fit.
proof fn stays_provable(
  behind: Progress,
  ahead: Progress,
  solution: Solution,
  person: Person,
  habit: Habit,
) {
  require identical(ahead.ledger, behind.ledger) and behind.ledger.allows(solution)
  require ahead.covers(behind) and behind.alone_fits(person, habit)
  claim ahead.alone_fits(person, habit)

  // The true habit still fits.
  true_habit_fits(behind, solution, person)
  true_habit_fits(ahead, solution, person)

  // No slip allows a habit that it didn't before.
  prove every deal: Deal, other: Habit {
    if ahead.slip_allows(deal, person.side, other) { behind.slip_allows(deal, person.side, other) }
  }
}

proof fn proof_is_unavoidable(progress: Progress, person: Person, uses_dossiers: Bool) {
  require progress.is_unavoidable(uses_dossiers)
  claim every solution: Solution, player: Progress, habit: Habit {
    if uses_dossiers
        and progress.ledger.allows(solution)
        and identical(player.ledger, progress.ledger)
        and player.is_at_an_end(uses_dossiers)
        and progress.alone_fits(person, habit) {
      player.proved_habit(person) is not none
    }
  } by {
    // The habit alone fits for the player too, and they've left no such person unproved.
    stays_provable(progress, player, solution, person, habit)
  }
}
