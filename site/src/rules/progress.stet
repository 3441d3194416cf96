// What has been proved about a ledger so far. A deal is open once only one story fits it, and
// settling it proves the habits of both of its people. A habit can also be proved by itself, once
// no other fits all four of its owner's slips.
import ./cast { Deal, Person, all_deals, deal_count, deals_of, person_count, person_in }
import ./habit { Habit, Side }
import ./haggle { Story }
import ./ledger { Ledger, Solution }

part proofs/progress

pub type Progress {
  pub readonly ledger: Ledger,
  habits: [Habit?; person_count] = [none; person_count],
  stories: [Story?; deal_count] = [none; deal_count],
}
  // Whatever counts as proved is true in every solution that the ledger allows.
  claim every solution: Solution, person: Person {
    if @ledger.allows(solution) and @habits[Int(person)] is some(habit) {
      solution.habit_of(person) == habit
    }
  }
  claim every solution: Solution, deal: Deal {
    if @ledger.allows(solution) and @stories[deal] is some(story) { solution.story(deal) == story }
  }
  // Only a habit that's on the list is ever proved.
  claim every person: Person {
    if @habits[Int(person)] is some(habit) { @ledger.habits.has(habit) }
  }
  // A settled deal has proved both of its habits.
  claim every deal: Deal, side: Side {
    if @stories[deal] is not none { @habits[Int(person_in(deal, side))] is not none }
  }

pub fn Progress.new(take ledger: Ledger) -> Progress {
  claim identical(result.ledger, ledger)
  claim every person: Person { result.proved_habit(person) is none }
  claim every deal: Deal { result.settled_story(deal) is none }

  Progress { ledger }
}

pub fn Progress.proved_habit(self, person: Person) -> Habit? { @habits[Int(person)] }

pub fn Progress.settled_story(self, deal: Deal) -> Story? { @stories[deal] }

pub fn Progress.proved_count(self) -> Int { @habits.count(habit => habit is not none) }

pub fn Progress.settled_count(self) -> Int { @stories.count(story => story is not none) }

pub fn Progress.is_finished(self) -> Bool {
  claim result == every deal: Deal { @settled_story(deal) is not none }

  @stories.all(story => story is not none)
}

// The people in this deal whose habits are still to be proved, with the buyer first.
pub fn Progress.unproved_in(self, deal: Deal) -> List<Person> {
  [person_in(deal, :buyer), person_in(deal, :seller)].filter(it => @proved_habit(it) is none)
}

fn Progress.possible_habits(self, person: Person) -> List<Habit> {
  if @proved_habit(person) is some(habit) { [habit] } else { @ledger.habits }
}

// Whether a player could still believe that this person has this habit.
pub spec fn Progress.could_have(self, person: Person, habit: Habit) -> Bool {
  @ledger.habits.has(habit) and (@proved_habit(person) is none or @proved_habit(person) == habit)
}

// Whether a player could still believe that this deal went this way.
pub spec fn Progress.could_be(self, deal: Deal, story: Story) -> Bool {
  @ledger.slips[deal].fits(story)
    and @could_have(person_in(deal, :seller), story.seller)
    and @could_have(person_in(deal, :buyer), story.buyer)
}

// Whether the evidence leaves exactly one way that this deal could have gone.
pub spec fn Progress.has_one_story(self, deal: Deal) -> Bool {
  any only: Story {
    @could_be(deal, only) and every story: Story { story == only or not @could_be(deal, story) }
  }
}

// The stories that fit this deal's slip, given the habits that have been proved.
pub fn Progress.possible_stories(self, deal: Deal) -> List<Story> {
  claim terminates
  claim never panics

  // None is left out, made up or listed twice, so the list's size is the true number of stories.
  claim every story: Story { result.has(story) == @could_be(deal, story) }
  claim result.all_distinct(story => story)
  claim (result.size == 1) == @has_one_story(deal)

  claim every solution: Solution {
    if @ledger.allows(solution) { result.has(solution.story(deal)) }
  }

  // A habit that was proved in any deal is the only one that's tried in this one.
  claim every story in result {
    @ledger.slips[deal].fits(story) and every side: Side {
      if @proved_habit(person_in(deal, side)) is some(habit) { story.habit(side) == habit }
    }
  }

  sellers = @possible_habits(person_in(deal, :seller))
  buyers = @possible_habits(person_in(deal, :buyer))
  stories = @ledger.slips[deal].stories(sellers, buyers)
  prove every story in stories { @could_be(deal, story) }
  prove if stories.size == 1 {
    @could_be(deal, stories[0])
      and every story: Story { story == stories[0] or not @could_be(deal, story) }
  }

  stories
}

// Whether the player can settle this deal next.
pub spec fn Progress.is_open(self, deal: Deal) -> Bool {
  @settled_story(deal) is none and @has_one_story(deal)
}

// Whether the player has nothing left that they could settle.
pub spec fn Progress.has_no_open_deal(self) -> Bool {
  every deal: Deal { not @is_open(deal) }
}

// Whether nothing is left to find out in this unsettled deal, so that the clerk could finish it.
pub fn Progress.is_only_sums(self, deal: Deal) -> Bool {
  claim result
    == (@settled_story(deal) is none
      and (every side: Side { @proved_habit(person_in(deal, side)) is not none })
      and @ledger.slips[deal].prices[0] is not none
      and @ledger.slips[deal].prices[1] is not none)

  // The clerk never has to guess.
  claim every solution: Solution {
    if result and @ledger.allows(solution) { @is_open(deal) }
  }

  @settled_story(deal) is none
    and @unproved_in(deal).is_empty()
    and not @ledger.slips[deal].prices[..2].has(none)
}

// The deals that are only sums, in the board's order.
pub fn Progress.only_sums(self) -> List<Deal> {
  claim every deal: Deal { result.has(deal) == @is_only_sums(deal) }
  claim result.all_distinct(deal => deal)

  all_deals.filter(deal => @is_only_sums(deal))
}

// Returns false, and changes nothing, unless just one story fits the deal.
pub fn Progress.settle(edit self, deal: Deal) -> ignorable Bool {
  claim result == ((old self).possible_stories(deal).size == 1)
  claim if result { @settled_story(deal) is not none } else { identical(self, old self) }
  claim every side: Side {
    if result { @proved_habit(person_in(deal, side)) is not none }
  }

  // No other deal is settled or unsettled, and nobody else's habit is proved or forgotten.
  claim identical(@ledger, old @ledger)
  claim every other: Deal {
    other == deal or @settled_story(other) == old @settled_story(other)
  }

  claim every person: Person {
    person == person_in(deal, person.side) or @proved_habit(person) == old @proved_habit(person)
  }

  stories = @possible_stories(deal)
  [story] = stories else return false
  @stories[deal] = story
  @habits[Int(person_in(deal, :seller))] = story.seller
  @habits[Int(person_in(deal, :buyer))] = story.buyer
  true
}

// Whether this slip, read by itself, has a story in which this side has this habit.
pub spec fn Progress.slip_allows(self, deal: Deal, side: Side, habit: Habit) -> Bool {
  opaque
  any story: Story { @could_be(deal, story) and story.habit(side) == habit }
}

// Whether this slip, read by itself, allows this side more than one habit.
pub spec fn Progress.leaves_in_doubt(self, deal: Deal, side: Side) -> Bool {
  any one: Habit, other: Habit {
    one != other and @slip_allows(deal, side, one) and @slip_allows(deal, side, other)
  }
}

// Whether each of this person's four slips has a story with this habit.
pub spec fn Progress.fits(self, person: Person, habit: Habit) -> Bool {
  every deal: Deal {
    person_in(deal, person.side) != person or @slip_allows(deal, person.side, habit)
  }
}

// Whether this habit fits this person, and no other does.
pub spec fn Progress.alone_fits(self, person: Person, habit: Habit) -> Bool {
  every other: Habit { @fits(person, other) == (other == habit) }
}

// Whether the player can prove this person's habit next, in their dossier.
pub spec fn Progress.can_prove(self, person: Person) -> Bool {
  @proved_habit(person) is none and any habit: Habit { @alone_fits(person, habit) }
}

// Whether the player has nobody left whom they could prove.
pub spec fn Progress.has_nobody_to_prove(self) -> Bool {
  every person: Person { not @can_prove(person) }
}

// The habits that this side has, among all of this deal's stories.
pub fn Progress.habits_in(self, deal: Deal, side: Side) -> List<Habit> {
  claim every habit: Habit { result.has(habit) == @slip_allows(deal, side, habit) }
  claim result.all_distinct(habit => habit)
  claim (result.size > 1) == @leaves_in_doubt(deal, side)

  stories = @possible_stories(deal)
  habits = @ledger.habits.filter(habit => stories.any(story => story.habit(side) == habit))
  prove every habit: Habit { habits.has(habit) == @slip_allows(deal, side, habit) }
  prove if habits.size > 1 {
    habits[0] != habits[1]
      and @slip_allows(deal, side, habits[0])
      and @slip_allows(deal, side, habits[1])
  }

  habits
}

// The people whose habit differs among this deal's stories, with the buyer first.
pub fn Progress.in_doubt(self, deal: Deal) -> List<Person> {
  claim every person: Person {
    result.has(person)
      == (person_in(deal, person.side) == person and @leaves_in_doubt(deal, person.side))
  }

  @unproved_in(deal).filter(person => @habits_in(deal, person.side).size > 1)
}

pub fn Progress.fitting_habits(self, person: Person) -> List<Habit> {
  claim terminates
  claim never panics

  // None is left out, made up or listed twice, so the list's size is the true number that fit.
  claim every habit: Habit { result.has(habit) == @fits(person, habit) }
  claim result.all_distinct(habit => habit)
  claim every habit: Habit {
    @alone_fits(person, habit) == (result.size == 1 and result[0] == habit)
  }

  // A person's real habit is never ruled out.
  claim every solution: Solution {
    if @ledger.allows(solution) { result.has(solution.habit_of(person)) }
  }

  allowed = deals_of(person).map(deal => @habits_in(deal, person.side))
  fitting = @ledger.habits.filter(habit => allowed.all(habits => habits.has(habit)))
  prove every habit: Habit { fitting.has(habit) == @fits(person, habit) } by {
    fitting_is_listed(self, person, habit)
  }

  prove if fitting.size > 1 {
    fitting[0] != fitting[1] and @fits(person, fitting[0]) and @fits(person, fitting[1])
  }

  prove if fitting.size == 1 { @alone_fits(person, fitting[0]) }
  prove every solution: Solution {
    if @ledger.allows(solution) { @fits(person, solution.habit_of(person)) }
  } by {
    if @ledger.allows(solution) { true_habit_fits(self, solution, person) }
  }

  fitting
}

pub fn Progress.is_provable(self, person: Person) -> Bool {
  claim result == @can_prove(person)

  @proved_habit(person) is none and @fitting_habits(person).size == 1
}

// Returns false, and changes nothing, unless just one habit fits the person.
pub fn Progress.prove_habit(edit self, person: Person) -> ignorable Bool {
  claim result == any habit: Habit { (old self).alone_fits(person, habit) }
  claim if result {
    @proved_habit(person) is some(habit) and (old self).alone_fits(person, habit)
  } else {
    identical(self, old self)
  }

  // No deal is settled or unsettled, and nobody else's habit is proved or forgotten.
  claim identical(@ledger, old @ledger)
  claim every deal: Deal { @settled_story(deal) == old @settled_story(deal) }
  claim every other: Person {
    other == person or @proved_habit(other) == old @proved_habit(other)
  }

  fitting = @fitting_habits(person)
  [habit] = fitting else return false
  @habits[Int(person)] = habit
  true
}

// Whether the player has no move left, by handshakes alone or with the dossiers too.
pub spec fn Progress.is_at_an_end(self, uses_dossiers: Bool) -> Bool {
  @has_no_open_deal() and (not uses_dossiers or @has_nobody_to_prove())
}

// Settles every deal that a perfect player could, and returns whether that's all of them.
pub fn is_solvable(ledger: Ledger, uses_dossiers: Bool = false) -> Bool {
  claim every one: Solution, other: Solution, deal: Deal {
    if result and ledger.allows(one) and ledger.allows(other) {
      one.story(deal) == other.story(deal)
    }
  }

  // A player who takes their steps in any other order can't get stuck either.
  claim every solution: Solution, player: Progress {
    if result and ledger.allows(solution) and identical(player.ledger, ledger) {
      player.is_finished() or not player.is_at_an_end(uses_dossiers)
    }
  }

  var progress = Progress(ledger)
  loop {
    invariant identical(progress.ledger, ledger) and progress.is_unavoidable(uses_dossiers)

    before = (progress.settled_count(), progress.proved_count())
    for deal in 0..deal_count {
      proof open_deal_is_unavoidable(progress, deal, uses_dossiers)
      if progress.settled_story(deal) is none { progress.settle(deal) }
    }

    for person in Person.all {
      invariant identical(progress.ledger, ledger) and progress.is_unavoidable(uses_dossiers)

      proof proof_is_unavoidable(progress, person, uses_dossiers)
      if uses_dossiers and progress.proved_habit(person) is none { progress.prove_habit(person) }
    }

    if (progress.settled_count(), progress.proved_count()) == before {
      return progress.is_finished()
    }
  }
}
