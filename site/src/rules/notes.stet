// All that the player has done to one ledger, as it's saved and as it shows. The parts change it.
import json { Json }
import ./cast { Deal, Person, person_in }
import ./draft { Draft }
import ./finding { Finding, judge_habit }
import ./habit { Habit, Price, Side }
import ./haggle { Story, side_at }
import ./hint { Hint, hint_for }
import ./ledger { Ledger, Solution }
import ./progress { Progress }
import ./slip { Slip }
import ./step { Step, progress_after, reached_by }
import ./verdict { Verdict, judge, keeps_to_evidence }

part notes/pencil, notes/moves, notes/settle_sums, proofs/settle_sums

pub type Notes {
  pub readonly habits: Map<Person, Habit> = Map(),
  // These are keyed by the deal and the offer's position in it.
  pub readonly prices: Map<(Deal, Size), Price> = Map(),
  // The steps are saved in two lists, because older saves have only the first: the handshakes
  // before any proof, and then all the rest. Go through `steps` and `add_step`, which hide that.
  settled: List<Deal> = [],
  later_steps: List<Step> = [],
  pub readonly hints: Size = 0,
  // No judging reads these.
  pub readonly crosses: Set<(Person, Habit)> = Set(),
}

pub Notes is Json

pub fn Notes.new() -> Notes { Notes {} }

// The handshakes and proofs, in the order that they were made.
pub fn Notes.steps(self) -> List<Step> { @settled.map(deal => Step.deal(deal)) + @later_steps }

fn Notes.add_step(edit self, step: Step) {
  claim @steps() == old @steps() + [step]
  claim @differs_only_in_steps(old self)
  claim step is :deal(_) or identical(@settled, old @settled)

  if step is :deal(deal) and @later_steps.is_empty() {
    @settled.push(deal)
  } else {
    @later_steps.push(step)
  }
}

spec fn Notes.differs_only_in_steps(self, earlier: Notes) -> Bool {
  identical(self, Notes { ..earlier, settled: @settled, later_steps: @later_steps })
}

// What's proved or survives always shows in place of what's penciled.
pub fn Notes.habit_of(self, progress: Progress, person: Person) -> Habit? {
  claim if result is some(habit) { progress.could_have(person, habit) }
  claim if @habits.get(person) is some(habit) and progress.could_have(person, habit) {
    result == habit
  }

  if progress.proved_habit(person) is some(habit) { return habit }

  // A damaged save may name a habit that isn't on this ledger's list.
  penciled = try @habits.get(person)
  if progress.ledger.habits.has(penciled) { penciled } else { none }
}

pub fn Notes.draft(self, progress: Progress, deal: Deal) -> Draft {
  spec slip = progress.ledger.slips[deal].prices
  spec is_settled = progress.settled_story(deal) is not none
  claim if progress.settled_story(deal) is some(story) { result == Draft.of(story) }

  // Until then, the notes fill the slip's blanks, and can't overwrite a price or a proved habit.
  claim if not is_settled {
    result.prices.size == slip.size and every at in 0..slip.size {
      result.prices[at] == if slip[at] is none { @prices.get((deal, at)) } else { slip[at] }
    }
  }

  claim every side: Side {
    if not is_settled and progress.proved_habit(person_in(deal, side)) is some(habit) {
      result.habit(side) == habit
    }
  }

  claim every side: Side {
    is_settled or result.habit(side) == @habit_of(progress, person_in(deal, side))
  }

  claim if not is_settled { keeps_to_evidence(progress, deal, result) }

  if progress.settled_story(deal) is some(story) { return Draft.of(story) }
  var prices = progress.ledger.slips[deal].prices
  for at in 0..prices.size {
    if prices[at] is none { prices[at] = @prices.get((deal, at)) }
  }

  Draft {
    seller: @habit_of(progress, person_in(deal, :seller)),
    buyer: @habit_of(progress, person_in(deal, :buyer)),
    prices,
  }
}
