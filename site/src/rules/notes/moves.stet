// The moves in one deal or dossier: Clerk, Hint, Shake on it and Prove it.
//
// A move takes a ledger, and works out its progress from the notes that it changes. What the page
// last saw of the notes may be older, if it has missed another tab's save.
part of notes

// The deal with every blank filled in that follows from a proved habit.
pub fn Notes.clerks_draft(self, progress: Progress, deal: Deal) -> Draft {
  proved = Side.all.filter(side => progress.proved_habit(person_in(deal, side)) is not none)
  @draft(progress, deal).with_blanks_filled(proved)
}

// A deal's own Clerk writes those prices in, and settles nothing.
pub fn Notes.ask_clerk(edit self, ledger: Ledger, deal: Deal) {
  spec before = progress_after(ledger, old @steps())
  claim @keeps_prices_of(reached_by(ledger, @steps()), old self, before)

  // The clerk writes only in this deal's blanks, and only for someone whose habit is proved.
  claim identical(self, Notes { ..old self, prices: @prices })
  claim every other: Deal, at: Size {
    if @prices.get((other, at)) != old @prices.get((other, at)) {
      other == deal
        and not old @prices.has((deal, at))
        and before.proved_habit(person_in(deal, side_at(at))) is not none
    }
  }

  progress = progress_after(ledger, @steps())
  written = @draft(progress, deal).prices
  for at, price in @clerks_draft(progress, deal).prices {
    if written[at] is none { @write_price(deal, at, price) }
  }
}

pub fn Notes.take_hint(edit self, ledger: Ledger, deal: Deal) -> Hint {
  progress = progress_after(ledger, @steps())
  hint = hint_for(progress, deal, @draft(progress, deal))
  @write_hint(deal, hint)
  hint
}

// Writes in what the hint says. One that gives nothing away isn't counted.
fn Notes.write_hint(edit self, deal: Deal, hint: Hint) {
  claim never panics
  claim @steps() == old @steps()
  claim if hint is :nothing_wrong | :locked {
    identical(self, old self)
  } else {
    @hints == old @hints + 1 or Size.of(old @hints + 1) is none
  }

  match hint {
    :not_habit(side, habit) => @cross_off(person_in(deal, side), habit)
    :price(at, price) => @write_price(deal, at, price)
    :habit(side, habit) => @write_habit(person_in(deal, side), habit)
    :nothing_wrong | :locked => return
  }

  @count_hint()
}

// Only a damaged save has a count that can go no higher.
fn Notes.count_hint(edit self) { @hints = Size.of(@hints + 1) else @hints }

// Settles the deal if the player has it right. It goes at the end even if it's listed already,
// since it may have been locked at that point.
pub fn Notes.shake_on(edit self, ledger: Ledger, deal: Deal) -> Verdict {
  spec before = progress_after(ledger, old @steps())
  claim if result == :accepted and before.settled_story(deal) is none {
    @steps() == old @steps() + [Step.deal(deal)]
  }

  // When these notes are next read, an accepted deal is settled, and every other is as it was.
  claim if progress_after(ledger, @steps()) returns after {
    every other: Deal {
      (after.settled_story(other) is not none)
        == (before.settled_story(other) is not none or (other == deal and result == :accepted))
    }
  }

  // A refusal changes nothing, and no handshake touches another deal's prices.
  claim result == :accepted or identical(self, old self)
  claim @habits == old @habits and @crosses == old @crosses and @hints == old @hints
  claim every place: (Deal, Size) {
    place.0 == deal or @prices.get(place) == old @prices.get(place)
  }

  // Whatever the notes hold, nobody is told that other stories fit an open deal.
  claim if result == :not_alone { not before.is_open(deal) }

  progress = progress_after(ledger, @steps())
  verdict = judge(progress, deal, @draft(progress, deal))
  if verdict == :accepted and progress.settled_story(deal) is none { @record_handshake(deal) }
  verdict
}

// A settled deal shows its story, so its penciled prices aren't kept.
fn Notes.record_handshake(edit self, deal: Deal) {
  @add_step(:deal(deal))
  @rub_out(deal)
}

// Proves this person's penciled habit if it alone fits, and crosses it off if it doesn't fit.
pub fn Notes.try_proof(edit self, ledger: Ledger, person: Person) -> Finding {
  spec before = progress_after(ledger, old @steps())
  spec penciled = (old self).habit_of(before, person)
  claim result == judge_habit(before, person, penciled)

  // When these notes are next read, that habit is proved, and all else stands as it did.
  claim if progress_after(ledger, @steps()) returns after {
    (every deal: Deal { after.settled_story(deal) == before.settled_story(deal) })
      and every other: Person {
        after.proved_habit(other)
          == if other == person and result is :proved(_) {
            penciled
          } else {
            before.proved_habit(other)
          }
      }
  }

  // Only a habit that's ruled out is crossed off or costs a hint.
  claim match result {
    :proved(_) =>
      @steps() == old @steps() + [Step.dossier(person)] and @differs_only_in_steps(old self)
    :ruled_out(habit, _) => @crosses.has((person, habit))
      and not @habits.has(person)
      and @prices == old @prices
      and (@hints == old @hints + 1 or Size.of(old @hints + 1) is none)
    :not_alone | :nothing_penciled | :proved_already => identical(self, old self)
  }

  progress = progress_after(ledger, @steps())
  finding = judge_habit(progress, person, @habit_of(progress, person))
  match finding {
    :proved(_) => @add_step(:dossier(person))
    :ruled_out(habit, _) => {
      @cross_off(person, habit)
      @count_hint()
    }
    :not_alone | :nothing_penciled | :proved_already => {}
  }

  finding
}
