// Sets a puzzle. Chance proposes a ledger, and `is_solvable` decides whether it will do.
import random { Rng }
import ./cast {
  Deal, Person, all_deals, buyers, deal_between, deal_count, person_count, person_in, sellers,
}
import ./habit { Habit, Side }
import ./ledger { Ledger, Opening, Solution }
import ./level { LedgerNumber, Level }
import ./magistrate { has_two_latecomers, needs_more_than, starts_vague, suits_magistrate }
import ./progress { Progress, is_solvable }
import ./slip { Slip }
import ./tearing { Role, TornDeal, tear_deal, tear_vaguely }

pub data Puzzle { ledger: Ledger, solution: Solution }

// Whether no three people have the same habit.
spec fn at_most_two_share(habits: [Habit]) -> Bool {
  every third in 0..habits.size {
    every second in 0..third {
      every first in 0..second {
        habits[first] != habits[second] or habits[second] != habits[third]
      }
    }
  }
}

// The same level and number always give the same puzzle. So the setter draws only with `below`,
// `sample` and `shuffle`, whose results Stet promises to keep from one release to the next.
pub fn set_puzzle(level: Level, number: LedgerNumber) -> Puzzle {
  claim result.ledger.allows(result.solution)

  // The prices that are left rule out every other habit for every person, and every other price.
  claim every other: Solution, person: Person {
    if result.ledger.allows(other) { other.habit_of(person) == result.solution.habit_of(person) }
  }

  claim every other: Solution, deal: Deal {
    if result.ledger.allows(other) { other.story(deal) == result.solution.story(deal) }
  }

  // Whatever a player has settled and proved so far, and in whatever order, there's a deal to
  // settle next. Only a magistrate may have someone to prove instead.
  claim every player: Progress {
    if identical(player.ledger, result.ledger) and not player.is_finished() {
      (any deal: Deal { player.is_open(deal) })
        or (level == :magistrate and any person: Person { player.can_prove(person) })
    }
  }

  claim if level == :magistrate {
    starts_vague(result.ledger)
      and has_two_latecomers(result.ledger)
      and every person: Person { needs_more_than(result.ledger, person) }
  }

  claim result.ledger.habits == level.habits()
  claim at_most_two_share(result.solution.habits)

  var rng = random.stream(number, Int(level))
  loop {
    puzzle = propose(edit rng, level) else continue
    if level == :magistrate and not suits_magistrate(puzzle.ledger) { continue }
    if puzzle.ledger.allows(puzzle.solution)
        and is_solvable(puzzle.ledger, uses_dossiers: level == :magistrate) {
      return puzzle
    }
  }
}

fn propose(edit rng: Rng, level: Level) -> Puzzle? {
  claim if result is some(puzzle) {
    puzzle.ledger.habits == level.habits() and at_most_two_share(puzzle.solution.habits)
  }

  var solution = Solution {
    habits: draw_habits(edit rng, level),
    openings: [Opening { ask: 1, bid: 1 }; deal_count],
  }

  torn_deals = if level == :magistrate {
    tear_with_decoys(edit rng, level, solution)
  } else {
    tear_along_a_trail(edit rng, level, solution)
  }

  var slips = [Slip { prices: [none, none] }; deal_count]
  for deal, torn in try torn_deals {
    solution.openings[deal] = Opening { ask: torn.story.ask, bid: torn.story.bid }
    slips[deal] = torn.slip
  }

  Puzzle { ledger: Ledger(level.habits(), slips), solution }
}

fn tear_along_a_trail(edit rng: Rng, level: Level, solution: Solution) -> Map<Deal, TornDeal>? {
  var torn_deals = Map<Deal, TornDeal>()
  for deal, role in plan_roles(edit rng, level) {
    seller = solution.habit_of(person_in(deal, :seller))
    buyer = solution.habit_of(person_in(deal, :buyer))
    var torn = tear_deal(edit rng, level, role, seller, buyer)
    if torn is none and role == :backward {
      torn = tear_deal(edit rng, level, :spare(draw_side(edit rng)), seller, buyer)
    }

    torn_deals[deal] = try torn
  }

  torn_deals
}

// Every slip allows each of its people a decoy, which is a wrong habit. Two latecomers keep one
// decoy through all four of their slips, so that they can't be proved at the start. Leaving that to
// chance would take several times as long.
fn tear_with_decoys(edit rng: Rng, level: Level, solution: Solution) -> Map<Deal, TornDeal>? {
  latecomers = rng.sample(Person.all, 2)
  var decoys =
    Person.all.map(person => level.habits().filter(it => it != solution.habit_of(person)))
  var torn_deals = Map<Deal, TornDeal>()
  for deal in all_deals {
    (seller, buyer) = (person_in(deal, :seller), person_in(deal, :buyer))
    torn = try tear_vaguely(
      edit rng,
      level,
      solution.habit_of(seller),
      solution.habit_of(buyer),
      decoys[Int(seller)],
      decoys[Int(buyer)],
    )

    for person in latecomers {
      if person != seller and person != buyer { continue }
      stories = torn.slip.stories(level.habits(), level.habits())
      decoys[Int(person)].retain(decoy => stories.any(story => story.habit(person.side) == decoy))
    }

    torn_deals[deal] = torn
  }

  torn_deals
}

// No more than two people share a habit, which keeps the market varied.
fn draw_habits(edit rng: Rng, level: Level) -> [Habit; person_count] {
  claim at_most_two_share(result)

  // Everyone draws a different card, from a deck that has each habit twice.
  deck = level.habits() + level.habits()
  drawn = rng.sample(List.filled_by(deck.size, card => card), person_count)

  // Two cards have the same habit only if they're half the deck apart.
  prove every later in 0..deck.size {
    every earlier in 0..later {
      if deck[earlier] == deck[later] { later == earlier + level.habit_count }
    }
  }

  var habits = [Habit.two; person_count]
  for i, card in drawn { habits[i] = deck[card] }

  habits
}

fn draw_side(edit rng: Rng) -> Side {
  if rng.below(2) == 0 { :seller } else { :buyer }
}

// Lays a trail of links from one starting deal to all eight people, and fills in round it.
fn plan_roles(edit rng: Rng, level: Level) -> Map<Deal, Role> {
  var known: List<Person> = [sellers[rng.below(4)], buyers[rng.below(4)]]
  var roles = Map<Deal, Role>()
  roles[deal_between(known[0], known[1])] = :start

  var newcomers = Person.all.filter(person => not known.has(person))
  rng.shuffle(edit newcomers)
  for newcomer in newcomers {
    partners = known.filter(person => person.side != newcomer.side)
    roles[deal_between(newcomer, partners[rng.below(partners.size)])] = :link(newcomer.side)
    known.push(newcomer)
  }

  var others = all_deals.filter(deal => not roles.has(deal))
  rng.shuffle(edit others)
  for i, deal in others {
    roles[deal] = if i < level.backward_deals { :backward } else { :spare(draw_side(edit rng)) }
  }

  roles
}
