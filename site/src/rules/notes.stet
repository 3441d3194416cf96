// All that the player has done to one ledger. This is what's saved.
import json { Json }
import ./cast { Deal, Person, person_in }
import ./draft { Draft }
import ./habit { Habit, Price, Side }
import ./hint { Hint }
import ./ledger { Ledger }
import ./progress { Progress }

pub data Notes {
  habits: Map<Person, Habit> = Map(),
  // These are keyed by the deal and the offer's position in it.
  prices: Map<(Deal, Size), Price> = Map(),
  // These are in the order that they were settled.
  settled: List<Deal> = [],
  hints: Size = 0,
}

pub Notes is Json

// Each deal is proved afresh, so no saved text can make a wrong habit count as proved.
pub fn progress_after(ledger: Ledger, settled: [Deal]) -> Progress {
  claim identical(result.ledger, ledger)

  var progress = Progress(ledger)
  for deal in settled { progress.settle(deal) }
  progress
}

// What's proved or survives always shows in place of what's penciled.
pub fn Notes.habit_of(self, progress: Progress, person: Person) -> Habit? {
  if progress.proved_habit(person) is some(habit) { habit } else { @habits.get(person) }
}

pub fn Notes.draft(self, progress: Progress, deal: Deal) -> Draft {
  spec slip = progress.ledger.scraps[deal].prices
  spec is_settled = progress.settled_story(deal) is not none
  claim if progress.settled_story(deal) is some(story) { result == Draft.of(story) }

  // Until then, the notes fill the slip's blanks, and can't overwrite a price or a proved habit.
  claim if not is_settled {
    result.prices.size == slip.size and every at in 0..slip.size {
      result.prices[at] == if slip[at] is none { @prices.get((deal, at)) } else { slip[at] }
    }
  }

  claim every side: Side {
    if not is_settled and progress.proved_habit(person_in(deal, side)) is some(habit) {
      result.habit(side) == habit
    }
  }

  if progress.settled_story(deal) is some(story) { return Draft.of(story) }
  var prices = progress.ledger.scraps[deal].prices
  for at in 0..prices.size {
    if prices[at] is none { prices[at] = @prices.get((deal, at)) }
  }

  Draft {
    seller: @habit_of(progress, person_in(deal, :seller)),
    buyer: @habit_of(progress, person_in(deal, :buyer)),
    prices,
  }
}

pub fn Notes.write_price(edit self, deal: Deal, at: Size, price: Price?) {
  if price is some(coins) { @prices[(deal, at)] = coins } else { @prices.swap_remove((deal, at)) }
}

pub fn Notes.write_habit(edit self, person: Person, habit: Habit?) {
  if habit is some(chosen) { @habits[person] = chosen } else { @habits.swap_remove(person) }
}

pub fn Notes.rub_out(edit self, deal: Deal) { @prices.retain(((other, _), _) => other != deal) }

// The deal goes at the end even if it's listed already, since it may have been locked at that
// point.
pub fn Notes.settle(edit self, deal: Deal) {
  claim @settled == old @settled + [deal]

  @settled.push(deal)
  @rub_out(deal)
}

// Writes in what the hint says. One that gives nothing away isn't counted.
pub fn Notes.take_hint(edit self, deal: Deal, hint: Hint) {
  match hint {
    :not_habit(side, _) => @write_habit(person_in(deal, side), none)
    :price(at, price) => @write_price(deal, at, price)
    :habit(side, habit) => @write_habit(person_in(deal, side), habit)
    :nothing_wrong | :locked => return
  }

  @hints += 1
}
