// A puzzle, and what counts as a solution of it.
import ./cast { Deal, Person, deal_count, person_count, person_in }
import ./habit { Habit, Price }
import ./haggle { Story }
import ./slip { Slip }

// A ledger holds only what the player is shown, and not its own answer.
pub type Ledger { pub readonly habits: List<Habit>, pub readonly slips: [Slip; deal_count] }
  // A habit that was listed twice would count each of its stories twice, and so lock its deals.
  claim @habits.all_distinct(habit => habit) and @habits.size <= Habit.all.size

pub fn Ledger.new(take habits: List<Habit>, take slips: [Slip; deal_count]) -> Ledger {
  proved require habits.all_distinct(habit => habit) and habits.size <= Habit.all.size

  Ledger { habits, slips }
}

pub data Opening { ask: Price, bid: Price }

// One habit for each person and one opening for each deal, from which every price follows.
pub data Solution { habits: [Habit; person_count], openings: [Opening; deal_count] }

pub fn Solution.habit_of(self, person: Person) -> Habit { @habits[Int(person)] }

pub fn Solution.story(self, deal: Deal) -> Story {
  // Every claim about solutions goes through this. Each person brings one habit to all four deals.
  claim result.seller == @habits[deal % 4] and result.buyer == @habits[4 + deal / 4]
  claim Opening { ask: result.ask, bid: result.bid } == @openings[deal]

  Story {
    seller: @habit_of(person_in(deal, :seller)),
    buyer: @habit_of(person_in(deal, :buyer)),
    ask: @openings[deal].ask,
    bid: @openings[deal].bid,
  }
}

// Whether everyone's habit is on the list, and every deal agrees with its slip.
pub fn Ledger.allows(self, solution: Solution) -> Bool {
  claim result
    == ((every person: Person { @habits.has(solution.habit_of(person)) })
      and every deal in 0..deal_count { @slips[deal].fits(solution.story(deal)) })

  if not solution.habits.all(habit => @habits.has(habit)) { return false }
  for deal in 0..deal_count {
    if not @slips[deal].fits(solution.story(deal)) { return false }
  }

  true
}
