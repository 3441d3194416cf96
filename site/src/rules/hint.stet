// The smallest piece of help that moves a deal along. It's worked out from the evidence on show.
import ./cast { Deal }
import ./draft { Draft }
import ./habit { Habit, Price, Side }
import ./haggle { Story }
import ./ledger { Solution }
import ./progress { Progress }

pub type Hint =
  | not_habit(Side, Habit)
  | price(at: Size, Price)
  | habit(Side, Habit)
  | nothing_wrong
  | locked

// A habit is given away last, since finding it is the puzzle.
pub fn hint_for(progress: Progress, deal: Deal, draft: Draft) -> Hint {
  // A hint is never false.
  claim every solution: Solution {
    if progress.ledger.allows(solution) {
      story = solution.story(deal)
      match result {
        :not_habit(side, habit) => story.habit(side) != habit
        :price(at, price) => story.offers().get(at) == price
        :habit(side, habit) => story.habit(side) == habit
        :nothing_wrong | :locked => true
      }
    }
  }

  // A hint is refused only at a locked deal, and says that all is well only when it is.
  claim (result == :locked) == not progress.has_one_story(deal)
  claim every story: Story {
    if result == :nothing_wrong
        and progress.could_be(deal, story)
        and draft.prices.size == story.offers().size {
      draft == Draft.of(story)
    }
  }

  // Hints are counted, so none repeats what the player has written.
  claim match result {
    :not_habit(side, habit) => draft.habit(side) == habit
    :price(at, price) => draft.prices.get(at) is some(written) and written != price
    :habit(side, _) => draft.habit(side) is none
    :nothing_wrong | :locked => true
  }

  stories = progress.possible_stories(deal)
  [story] = stories else return :locked
  for side in Side.all {
    if draft.habit(side) is some(habit) and habit != story.habit(side) {
      return :not_habit(side, habit)
    }
  }

  offers = story.offers()
  if position_to_mend(draft.prices, offers) is some(at) { return :price(at, offers[at]) }
  for side in Side.all {
    if draft.habit(side) is none { return :habit(side, story.habit(side)) }
  }

  :nothing_wrong
}

// A wrong price is mended before a blank is filled.
fn position_to_mend(prices: [Price?], offers: [Price]) -> Size? {
  for at, price in prices {
    if price is not none and price != offers[at] { return at }
  }

  prices.find(none)
}
