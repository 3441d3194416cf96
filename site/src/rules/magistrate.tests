// A plain model of handshakes and proofs, written from the rules in README.md. It shares only the
// haggling with the real code.
import random
import ./cast { Deal, person_in }
import ./finding { judge_habit }
import ./habit { Habit, Price }
import ./haggle { Story }
import ./level { LedgerNumber, Level }
import ./setter { set_puzzle }
import ./step { Step }

// `first_stories` has each deal's stories at the start.
type Model { first_stories: List<List<Story>>, known: Map<Person, Habit>, settled: Set<Deal> }

fn Model.new(ledger: Ledger) -> Model {
  first_stories = all_deals.map(deal => stories_behind(ledger.slips[deal].prices, ledger.habits))
  Model { first_stories, known: Map(), settled: Set() }
}

fn stories_behind(prices: [Price?], habits: [Habit]) -> List<Story> {
  every_price = List<Price>.filled_by(99, i => i + 1)
  asks: List<Price> = if prices[0] is some(ask) { [ask] } else { every_price }
  bids: List<Price> = if prices[1] is some(bid) { [bid] } else { every_price }
  var found = List<Story>()
  for seller in habits {
    for buyer in habits {
      for ask in asks {
        for bid in bids { found.push(Story { seller, buyer, ask, bid }) }
      }
    }
  }

  found.filter(story => {
    offers = story.offers()
    offers.size == prices.size
      and List.filled_by(prices.size, at => prices[at] else offers[at]) == offers
  })
}

fn Model.stories(self, deal: Deal) -> List<Story> {
  (seller, buyer) = (@known.get(person_in(deal, :seller)), @known.get(person_in(deal, :buyer)))
  @first_stories[deal].filter(
    it => (seller else it.seller) == it.seller and (buyer else it.buyer) == it.buyer
  )
}

fn Model.fitting(self, person: Person) -> List<Habit> {
  own = all_deals.filter(deal => person_in(deal, person.side) == person).map(deal => @stories(deal))
  Habit.all.filter(habit => own.all(stories => stories.any(it => it.habit(person.side) == habit)))
}

fn Model.in_doubt(self, deal: Deal) -> List<Person> {
  stories = @stories(deal)
  [person_in(deal, :buyer), person_in(deal, :seller)].filter(
    person => stories.any(it => it.habit(person.side) != stories[0].habit(person.side))
  )
}

fn Model.handshakes(self) -> List<Step> {
  all_deals.filter(it => not @settled.has(it) and @stories(it).size == 1).map(it => Step.deal(it))
}

fn Model.proofs(self) -> List<Step> {
  Person.all.filter(it => not @known.has(it) and @fitting(it).size == 1).map(it => Step.dossier(it))
}

fn Model.only_sums(self, ledger: Ledger) -> List<Deal> {
  all_deals.filter(deal => {
    not @settled.has(deal)
      and @known.has(person_in(deal, :seller))
      and @known.has(person_in(deal, :buyer))
      and ledger.slips[deal].prices is [some(_), some(_), ..]
  })
}

fn Model.make(edit self, step: Step) {
  match step {
    :deal(deal) => {
      story = @stories(deal)[0]
      @known[person_in(deal, :seller)] = story.seller
      @known[person_in(deal, :buyer)] = story.buyer
      @settled.add(deal)
    }
    :dossier(person) => @known[person] = @fitting(person)[0]
  }
}

test "every magistrate's ledger needs its dossiers, and they finish it" {
  set_time_limit(10m)

  for number in 1..=999 {
    start = Model(set_puzzle(:magistrate, number).ledger)
    for stories in start.first_stories {
      expect stories.any(story => story.seller != stories[0].seller)
      expect stories.any(story => story.buyer != stories[0].buyer)
    }

    expect 1 <= start.proofs().size <= 6
    for first in start.proofs() {
      var model = copy start
      model.make(first)
      while model.handshakes().first() is some(step) { model.make(step) }
      expect model.settled.size < 16
      while (model.handshakes() + model.proofs()).first() is some(step) { model.make(step) }
      expect model.settled.size == 16
    }
  }
}

test "in any order of handshakes and proofs, the rules agree with the model and nobody is stuck" (
  level: Level,
  number: LedgerNumber,
  seed: u32,
) {
  set_time_limit(3m)

  puzzle = set_puzzle(level, number)
  var model = Model(puzzle.ledger), progress = Progress(puzzle.ledger), rng = random.new(seed)
  while model.settled.size < 16 {
    expect level == :magistrate or not model.handshakes().is_empty()
    step = rng.choice(model.handshakes() + model.proofs()) else panic("the player is stuck")
    open_before = model.handshakes().size
    model.make(step)
    match step {
      :deal(deal) => expect progress.settle(deal)
      :dossier(person) => {
        expect judge_habit(progress, person, model.known.get(person))
          == :proved(model.handshakes().size - open_before)
        expect progress.prove_habit(person)
      }
    }

    // A locked deal always has someone to name.
    deal = rng.below(16)
    expect progress.in_doubt(deal) == model.in_doubt(deal)
    expect model.in_doubt(deal).is_empty() == (model.stories(deal).size == 1)

    person = Person.all[rng.below(8)]
    expect progress.fitting_habits(person) == model.fitting(person)
    expect Person.all.all(it => progress.proved_habit(it) == model.known.get(it))
    expect progress.settled_count() == model.settled.size
    expect progress.only_sums() == model.only_sums(puzzle.ledger)
  }

  expect Person.all.all(it => progress.proved_habit(it) == puzzle.solution.habit_of(it))
}
