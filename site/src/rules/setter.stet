// Sets a puzzle. Chance proposes a ledger, and it's drawn again until it passes its level's checks.
import random { Rng }
import ./cast { Deal, Person, deal_count, person_count }
import ./decoys { tear_with_decoys }
import ./habit { Habit }
import ./ledger { Ledger, Opening, Solution }
import ./level { LedgerNumber, Level }
import ./magistrate { has_two_latecomers, needs_more_than, starts_vague, suits_magistrate }
import ./progress { Progress, is_solvable }
import ./slip { Slip }
import ./tearing { TornDeal }
import ./trail { tear_along_a_trail }

pub data Puzzle { ledger: Ledger, solution: Solution }

// Whether no three people have the same habit.
spec fn at_most_two_share(habits: [Habit]) -> Bool {
  every third in 0..habits.size {
    every second in 0..third {
      every first in 0..second {
        habits[first] != habits[second] or habits[second] != habits[third]
      }
    }
  }
}

// The same level and number always give the same puzzle. So the setter draws only with `below`,
// `sample` and `shuffle`, whose results Stet promises to keep from one release to the next.
pub fn set_puzzle(level: Level, number: LedgerNumber) -> Puzzle {
  claim result.ledger.allows(result.solution)

  // The prices that are left rule out every other habit for every person, and every other price.
  claim every other: Solution, person: Person {
    if result.ledger.allows(other) { other.habit_of(person) == result.solution.habit_of(person) }
  }

  claim every other: Solution, deal: Deal {
    if result.ledger.allows(other) { other.story(deal) == result.solution.story(deal) }
  }

  // Whatever a player has settled and proved so far, and in whatever order, there's a deal to
  // settle next. Only a magistrate may have someone to prove instead.
  claim every player: Progress {
    if identical(player.ledger, result.ledger) and not player.is_finished() {
      (any deal: Deal { player.is_open(deal) })
        or (level == :magistrate and any person: Person { player.can_prove(person) })
    }
  }

  claim if level == :magistrate {
    starts_vague(result.ledger)
      and has_two_latecomers(result.ledger)
      and every person: Person { needs_more_than(result.ledger, person) }
  }

  claim result.ledger.habits == level.habits()
  claim at_most_two_share(result.solution.habits)

  var rng = random.stream(number, Int(level))
  loop {
    puzzle = propose(edit rng, level) else continue
    if puzzle.ledger.allows(puzzle.solution) { return puzzle }
  }
}

fn propose(edit rng: Rng, level: Level) -> Puzzle? {
  claim if result is some(puzzle) {
    puzzle.ledger.habits == level.habits() and at_most_two_share(puzzle.solution.habits)
  }

  habits = draw_habits(edit rng, level)
  if level == :magistrate {
    try_for_dossiers(edit rng, level, habits)
  } else {
    try_for_handshakes(edit rng, level, habits)
  }
}

// One try at a ledger that handshakes alone can finish.
fn try_for_handshakes(edit rng: Rng, level: Level, habits: [Habit; person_count]) -> Puzzle? {
  puzzle = assemble(level, habits, try tear_along_a_trail(edit rng, level, habits))
  if is_solvable(puzzle.ledger) { puzzle } else { none }
}

// One try at a ledger that can be finished with the dossiers, and not without them.
fn try_for_dossiers(edit rng: Rng, level: Level, habits: [Habit; person_count]) -> Puzzle? {
  puzzle = assemble(level, habits, try tear_with_decoys(edit rng, level, habits))
  if not suits_magistrate(puzzle.ledger) { return none }
  if is_solvable(puzzle.ledger, uses_dossiers: true) { puzzle } else { none }
}

fn assemble(
  level: Level,
  habits: [Habit; person_count],
  torn_deals: Map<Deal, TornDeal>,
) -> Puzzle {
  claim result.ledger.habits == level.habits() and result.solution.habits == habits

  // An array has to start with something, and each deal then replaces its own.
  var openings = [Opening { ask: 1, bid: 1 }; deal_count]
  var slips = [Slip { prices: [none, none] }; deal_count]
  for deal, torn in torn_deals {
    openings[deal] = Opening { ask: torn.story.ask, bid: torn.story.bid }
    slips[deal] = torn.slip
  }

  Puzzle { ledger: Ledger(level.habits(), slips), solution: Solution { habits, openings } }
}

// No more than two people share a habit, which keeps the market varied.
fn draw_habits(edit rng: Rng, level: Level) -> [Habit; person_count] {
  claim at_most_two_share(result)

  // Everyone draws a different card, from a deck that has each habit twice.
  deck = level.habits() + level.habits()
  drawn = rng.sample(List.filled_by(deck.size, card => card), person_count)

  // Two cards have the same habit only if they're half the deck apart.
  prove every later in 0..deck.size {
    every earlier in 0..later {
      if deck[earlier] == deck[later] { later == earlier + level.habit_count }
    }
  }

  var habits = [Habit.two; person_count]
  for i, card in drawn { habits[i] = deck[card] }

  habits
}
