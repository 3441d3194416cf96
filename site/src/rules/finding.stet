// Judges a habit that the player asks to prove in a dossier.
import ./cast { Deal, Person, deals_of, person_in }
import ./habit { Habit }
import ./ledger { Solution }
import ./progress { Progress }

pub type Finding =
  | proved(unlocked: Size)
  // The habit fits, and others do too. This holds nothing, so it can't tell a lucky guess.
  | not_alone
  | ruled_out(habit: Habit, deal: Deal)
  | nothing_penciled
  | proved_already

pub fn judge_habit(progress: Progress, person: Person, penciled: Habit?) -> Finding {
  claim (result == :proved_already) == (progress.proved_habit(person) is not none)
  claim (result == :nothing_penciled)
    == (progress.proved_habit(person) is none and penciled is none)
  claim if progress.proved_habit(person) is none and penciled is some(habit) {
    (result is :proved(_)) == progress.alone_fits(person, habit)
      and (result is :ruled_out(_, _)) == not progress.fits(person, habit)
  }

  // The slip that's named is the person's first, in the board's order, to rule the habit out.
  claim if result is :ruled_out(habit, deal) {
    penciled == habit
      and person_in(deal, person.side) == person
      and not progress.slip_allows(deal, person.side, habit)
      and every earlier in 0..deal {
        person_in(earlier, person.side) != person
          or progress.slip_allows(earlier, person.side, habit)
      }
  }

  // No habit that could be wrong is proved, and none that could be right is ruled out.
  claim every solution: Solution {
    if progress.ledger.allows(solution) {
      (if result is :proved(_) { penciled == solution.habit_of(person) })
        and (if result is :ruled_out(_, _) { penciled != solution.habit_of(person) })
    }
  }

  if progress.proved_habit(person) is not none { return :proved_already }
  habit = penciled else return :nothing_penciled
  for deal in deals_of(person) {
    if not progress.habits_in(deal, person.side).has(habit) { return :ruled_out(habit, deal) }
  }

  prove progress.fits(person, habit)
  var after = progress
  if not after.prove_habit(person) { return :not_alone }
  :proved(deals_of(person).count(deal => {
    progress.possible_stories(deal).size > 1 and after.possible_stories(deal).size == 1
  }))
}
