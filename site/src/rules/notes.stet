// All that the player has done to one ledger. This is what's saved.
import json { Json }
import ./cast { Deal, Person, person_in }
import ./draft { Draft }
import ./finding { Finding, judge_habit }
import ./habit { Habit, Price, Side }
import ./haggle { Story, side_at }
import ./hint { Hint, hint_for }
import ./ledger { Ledger, Solution }
import ./progress { Progress }
import ./slip { Slip }
import ./step { Step, progress_after, reached_by }
import ./verdict { Verdict, judge, keeps_to_evidence }

part proofs/notes

pub data Notes {
  habits: Map<Person, Habit> = Map(),
  // These are keyed by the deal and the offer's position in it.
  prices: Map<(Deal, Size), Price> = Map(),
  // The handshakes before the first proof, in order. Saves had only these before there were proofs.
  settled: List<Deal> = [],
  // The first proof, and every proof and handshake since, in order.
  later_steps: List<Step> = [],
  hints: Size = 0,
  // No judging reads these.
  crosses: Set<(Person, Habit)> = Set(),
}

pub Notes is Json

pub fn Notes.steps(self) -> List<Step> { @settled.map(deal => Step.deal(deal)) + @later_steps }

fn Notes.add_step(edit self, step: Step) {
  claim @steps() == old @steps() + [step]
  claim identical(self, Notes { ..old self, settled: @settled, later_steps: @later_steps })

  if step is :deal(deal) and @later_steps.is_empty() {
    @settled.push(deal)
  } else {
    @later_steps.push(step)
  }
}

// What's proved or survives always shows in place of what's penciled.
pub fn Notes.habit_of(self, progress: Progress, person: Person) -> Habit? {
  claim if result is some(habit) { progress.could_have(person, habit) }
  claim if @habits.get(person) is some(habit) and progress.could_have(person, habit) {
    result == habit
  }

  if progress.proved_habit(person) is some(habit) { return habit }

  // A damaged save may name a habit that isn't on this ledger's list.
  penciled = try @habits.get(person)
  if progress.ledger.habits.has(penciled) { penciled } else { none }
}

pub fn Notes.draft(self, progress: Progress, deal: Deal) -> Draft {
  spec slip = progress.ledger.slips[deal].prices
  spec is_settled = progress.settled_story(deal) is not none
  claim if progress.settled_story(deal) is some(story) { result == Draft.of(story) }

  // Until then, the notes fill the slip's blanks, and can't overwrite a price or a proved habit.
  claim if not is_settled {
    result.prices.size == slip.size and every at in 0..slip.size {
      result.prices[at] == if slip[at] is none { @prices.get((deal, at)) } else { slip[at] }
    }
  }

  claim every side: Side {
    if not is_settled and progress.proved_habit(person_in(deal, side)) is some(habit) {
      result.habit(side) == habit
    }
  }

  claim every side: Side {
    is_settled or result.habit(side) == @habit_of(progress, person_in(deal, side))
  }

  claim if not is_settled { keeps_to_evidence(progress, deal, result) }

  if progress.settled_story(deal) is some(story) { return Draft.of(story) }
  var prices = progress.ledger.slips[deal].prices
  for at in 0..prices.size {
    if prices[at] is none { prices[at] = @prices.get((deal, at)) }
  }

  Draft {
    seller: @habit_of(progress, person_in(deal, :seller)),
    buyer: @habit_of(progress, person_in(deal, :buyer)),
    prices,
  }
}

pub fn Notes.write_price(edit self, deal: Deal, at: Size, price: Price?) {
  claim identical(self, Notes { ..old self, prices: @prices })
  claim every place: (Deal, Size) {
    @prices.get(place) == if place == (deal, at) { price } else { old @prices.get(place) }
  }

  if price is some(coins) { @prices[(deal, at)] = coins } else { @prices.swap_remove((deal, at)) }
}

pub fn Notes.write_habit(edit self, person: Person, habit: Habit?) {
  claim identical(self, Notes { ..old self, habits: @habits, crosses: @crosses })
  claim every other: Person {
    @habits.get(other) == if other == person { habit } else { old @habits.get(other) }
  }

  // Penciling in a crossed habit restores it, and no other.
  claim every cross: (Person, Habit) {
    @crosses.has(cross)
      == (old @crosses.has(cross) and not (cross.0 == person and cross.1 == habit))
  }

  if habit is some(chosen) {
    @habits[person] = chosen
    @restore(person, chosen)
  } else {
    @habits.swap_remove(person)
  }
}

pub fn Notes.cross_off(edit self, person: Person, habit: Habit) {
  claim identical(self, Notes { ..old self, habits: @habits, crosses: @crosses })
  claim every cross: (Person, Habit) {
    @crosses.has(cross) == (old @crosses.has(cross) or cross == (person, habit))
  }

  // Crossing off the penciled habit clears that pencil, and no other.
  claim every other: Person {
    penciled = old @habits.get(other)
    @habits.get(other) == if other == person and penciled == habit { none } else { penciled }
  }

  @crosses.add((person, habit))
  if @habits.get(person) == habit { @habits.swap_remove(person) }
}

pub fn Notes.restore(edit self, person: Person, habit: Habit) {
  claim identical(self, Notes { ..old self, crosses: @crosses })
  claim every cross: (Person, Habit) {
    @crosses.has(cross) == (old @crosses.has(cross) and cross != (person, habit))
  }

  @crosses.swap_remove((person, habit))
}

pub fn Notes.rub_out(edit self, deal: Deal) {
  claim identical(self, Notes { ..old self, prices: @prices })
  claim every place: (Deal, Size) {
    @prices.get(place) == if place.0 == deal { none } else { old @prices.get(place) }
  }

  @prices.retain(((other, _), _) => other != deal)
}

// A settled deal shows its story, so its penciled prices aren't kept.
fn Notes.record_handshake(edit self, deal: Deal) {
  @add_step(:deal(deal))
  @rub_out(deal)
}

// Writes in what the hint says. One that gives nothing away isn't counted.
fn Notes.write_hint(edit self, deal: Deal, hint: Hint) {
  claim never panics
  claim @steps() == old @steps()
  claim if hint is :nothing_wrong | :locked {
    identical(self, old self)
  } else {
    @hints == old @hints + 1 or Size.of(old @hints + 1) is none
  }

  match hint {
    :not_habit(side, habit) => @cross_off(person_in(deal, side), habit)
    :price(at, price) => @write_price(deal, at, price)
    :habit(side, habit) => @write_habit(person_in(deal, side), habit)
    :nothing_wrong | :locked => return
  }

  @count_hint()
}

// Only a damaged save has a count that can go no higher.
fn Notes.count_hint(edit self) { @hints = Size.of(@hints + 1) else @hints }

// The deal with every blank filled in that follows from a proved habit.
pub fn Notes.summed_draft(self, progress: Progress, deal: Deal) -> Draft {
  proved = Side.all.filter(side => progress.proved_habit(person_in(deal, side)) is not none)
  @draft(progress, deal).with_sums_done(proved)
}

// Whether every price that showed in the earlier notes, in any deal, shows the same in these.
spec fn Notes.keeps_prices_of(self, after: Progress, earlier: Notes, before: Progress) -> Bool {
  every deal: Deal, at: Size {
    if earlier.draft(before, deal).prices.get(at) is some(some(price)) {
      @draft(after, deal).prices.get(at) == some(some(price))
    }
  }
}

// The moves below take a ledger, and work out its progress from the notes that they change. What
// the page last saw of the notes may be older, if it has missed another tab's save.

pub fn Notes.do_sums(edit self, ledger: Ledger, deal: Deal) {
  spec before = progress_after(ledger, old @steps())
  claim @keeps_prices_of(reached_by(ledger, @steps()), old self, before)

  // The clerk writes only in this deal's blanks, and only for someone whose habit is proved.
  claim identical(self, Notes { ..old self, prices: @prices })
  claim every other: Deal, at: Size {
    if @prices.get((other, at)) != old @prices.get((other, at)) {
      other == deal
        and not old @prices.has((deal, at))
        and before.proved_habit(person_in(deal, side_at(at))) is not none
    }
  }

  progress = progress_after(ledger, @steps())
  written = @draft(progress, deal).prices
  for at, price in @summed_draft(progress, deal).prices {
    if written[at] is none { @write_price(deal, at, price) }
  }
}

pub fn Notes.take_hint(edit self, ledger: Ledger, deal: Deal) -> Hint {
  progress = progress_after(ledger, @steps())
  hint = hint_for(progress, deal, @draft(progress, deal))
  @write_hint(deal, hint)
  hint
}

// Settles the deal if the player has it right. It goes at the end even if it's listed already,
// since it may have been locked at that point.
pub fn Notes.shake_on(edit self, ledger: Ledger, deal: Deal) -> Verdict {
  spec before = progress_after(ledger, old @steps())
  claim if result == :accepted and before.settled_story(deal) is none {
    @steps() == old @steps() + [Step.deal(deal)]
  }

  // When these notes are next read, an accepted deal is settled, and every other is as it was.
  claim if progress_after(ledger, @steps()) returns after {
    every other: Deal {
      (after.settled_story(other) is not none)
        == (before.settled_story(other) is not none or (other == deal and result == :accepted))
    }
  }

  // A refusal changes nothing, and no handshake touches another deal's prices.
  claim result == :accepted or identical(self, old self)
  claim @habits == old @habits and @crosses == old @crosses and @hints == old @hints
  claim every place: (Deal, Size) {
    place.0 == deal or @prices.get(place) == old @prices.get(place)
  }

  // Whatever the notes hold, nobody is told that other stories fit an open deal.
  claim if result == :not_alone { not before.is_open(deal) }

  progress = progress_after(ledger, @steps())
  verdict = judge(progress, deal, @draft(progress, deal))
  if verdict == :accepted and progress.settled_story(deal) is none { @record_handshake(deal) }
  verdict
}

// The deals that are only sums, but show a price that no story of theirs has. A mistake may not be
// marked until the offers before it are in, so this can't go by `Draft.first_fault`.
fn Notes.miswritten_sums(self, progress: Progress) -> List<Deal> {
  claim result.all_distinct(deal => deal)
  claim every deal: Deal {
    result.has(deal) == (progress.is_only_sums(deal) and not @is_on_track(progress, deal))
  }

  var found = List<Deal>()
  sums = progress.only_sums()
  for done, deal in sums {
    invariant every other: Deal {
      found.has(other) == (sums[..done].has(other) and not @is_on_track(progress, other))
    }

    written = Slip { prices: @draft(progress, deal).prices }
    if not progress.possible_stories(deal).any(story => written.fits(story)) { found.push(deal) }
  }

  found
}

// Whether some story of this deal has every price that shows in it.
spec fn Notes.is_on_track(self, progress: Progress, deal: Deal) -> Bool {
  any story: Story {
    progress.could_be(deal, story) and @draft(progress, deal).has_prices_of(story)
  }
}

// What the clerk did with the deals that were only sums. Both lists are in the board's order.
pub data SumsReport { settled: List<Deal>, left: List<Deal> }

// Settles every deal that's only sums, and leaves any that has a wrong price penciled in.
pub fn Notes.settle_sums(edit self, ledger: Ledger) -> SumsReport {
  spec before = progress_after(ledger, old @steps())
  claim @keeps_prices_of(reached_by(ledger, @steps()), old self, before)
  claim result.settled == before.only_sums().filter(deal => not result.left.has(deal))
  claim result.left.all_distinct(deal => deal)

  // A deal is left just when it's only sums, and shows a price that isn't the true one.
  claim every solution: Solution, deal: Deal {
    if ledger.allows(solution) {
      result.left.has(deal)
        == (before.is_only_sums(deal)
          and not (old self).draft(before, deal).has_prices_of(solution.story(deal)))
    }
  }

  claim @steps() == old @steps() + result.settled.map(deal => Step.deal(deal))

  // When these notes are next read, each settled deal has its true story, as it would by hand.
  claim if progress_after(ledger, @steps()) returns after {
    every solution: Solution, deal: Deal {
      if ledger.allows(solution) and result.settled.has(deal) {
        after.settled_story(deal) == solution.story(deal)
      }
    }
  }

  // No other deal is touched, no habit is proved, and it costs no hint.
  claim every deal: Deal {
    result.settled.has(deal)
      or reached_by(ledger, @steps()).settled_story(deal) == before.settled_story(deal)
  }

  claim every place: (Deal, Size) {
    @prices.get(place) == if result.settled.has(place.0) { none } else { old @prices.get(place) }
  }

  claim every person: Person {
    reached_by(ledger, @steps()).proved_habit(person) == before.proved_habit(person)
  }

  claim @habits == old @habits and @crosses == old @crosses and @hints == old @hints

  progress = progress_after(ledger, @steps())
  left = @miswritten_sums(progress)
  deals = progress.only_sums().filter(deal => not left.has(deal))
  for done, deal in deals {
    // So far, just the deals that are done have been settled and rubbed out.
    invariant has_settled_just(before, reached_by(ledger, @steps()), deals[..done])
    invariant every place: (Deal, Size) {
      @prices.get(place) == if deals[..done].has(place.0) { none } else { old @prices.get(place) }
    }

    proof settling_one_more(ledger, before, @steps(), deals[..done], deal)
    @record_handshake(deal)
  }

  proof settling_keeps_prices(old self, before, self, reached_by(ledger, @steps()), deals)
  SumsReport { settled: deals, left }
}

// Proves this person's penciled habit if it alone fits, and crosses it off if it doesn't fit.
pub fn Notes.try_proof(edit self, ledger: Ledger, person: Person) -> Finding {
  spec before = progress_after(ledger, old @steps())
  spec penciled = (old self).habit_of(before, person)
  claim result == judge_habit(before, person, penciled)

  // When these notes are next read, that habit is proved, and all else stands as it did.
  claim if progress_after(ledger, @steps()) returns after {
    (every deal: Deal { after.settled_story(deal) == before.settled_story(deal) })
      and every other: Person {
        after.proved_habit(other)
          == if other == person and result is :proved(_) {
            penciled
          } else {
            before.proved_habit(other)
          }
      }
  }

  // Only a habit that's ruled out is crossed off or costs a hint.
  claim match result {
    :proved(_) => identical(self, Notes { ..old self, later_steps: @later_steps })
    :ruled_out(habit, _) => @crosses.has((person, habit))
      and not @habits.has(person)
      and @prices == old @prices
      and (@hints == old @hints + 1 or Size.of(old @hints + 1) is none)
    :not_alone | :nothing_penciled | :proved_already => identical(self, old self)
  }

  progress = progress_after(ledger, @steps())
  finding = judge_habit(progress, person, @habit_of(progress, person))
  match finding {
    :proved(_) => @add_step(:dossier(person))
    :ruled_out(habit, _) => {
      @cross_off(person, habit)
      @count_hint()
    }
    :not_alone | :nothing_penciled | :proved_already => {}
  }

  finding
}
