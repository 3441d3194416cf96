// One deal as the player has it so far, and the checks that they could do on it by hand.
import ./habit { Habit, Price, Side, Turn }
import ./haggle { Story, side_at, turn_at }

// The prices are those that survive together with those that the player has written in.
pub data Draft { seller: Habit?, buyer: Habit?, prices: List<Price?> }

pub type Fault =
  // A buyer didn't go up, or a seller didn't come down.
  | wrong_way
  | against_habit(habit: Habit, turn: Turn)
  // The offers meet or cross here, and yet the ledger shows more of them.
  | ends_early
  | never_ends

pub fn Draft.of(story: Story) -> Draft {
  claim result.is_part_of(story) and result.is_full()

  Draft { seller: story.seller, buyer: story.buyer, prices: story.offers().map(it => some(it)) }
}

pub fn Draft.habit(self, side: Side) -> Habit? {
  if side == :seller { @seller } else { @buyer }
}

// The gap just after this offer, if both sides' offers are known.
pub fn Draft.gap_after(self, at: Size) -> Int? {
  require at < @prices.size

  if at == 0 { return none }
  (offer, standing) = (try @prices[at], try @prices[at - 1])
  if side_at(at) == :seller { offer - standing } else { standing - offer }
}

// What this offer gave up, if it and its maker's offer before it are known.
pub fn Draft.concession_at(self, at: Size) -> Int? {
  require at < @prices.size

  if at < 2 { return none }
  (offer, earlier) = (try @prices[at], try @prices[at - 2])
  if side_at(at) == :seller { earlier - offer } else { offer - earlier }
}

// The turn at this position, if every offer that its maker's habit goes by is known and makes
// sense. The parts of the turn that the habit ignores may be nonsense.
pub fn Draft.turn_for(self, habit: Habit, at: Size) -> Turn? {
  require at < @prices.size

  // The nonsense does no harm: a true draft gives the true counteroffer.
  claim every story: Story {
    if @is_part_of(story) and habit == story.habit(side_at(at)) and result is some(turn) {
      habit.counteroffer(turn) == story.offers()[at]
    }
  }

  if at < 2 or @prices[at - 2] is none { return none }
  if habit is :half | :third and (@gap_after(at - 1) else 0) <= 0 { return none }
  if habit is :mirror | :outdo and at > 2 and (@concession_at(at - 1) else 0) <= 0 { return none }
  turn_at(@prices.map(price => price else 1), at)
}

// Whether all that the draft says so far is true of this story.
pub spec fn Draft.is_part_of(self, story: Story) -> Bool {
  (@seller is none or @seller == story.seller)
    and (@buyer is none or @buyer == story.buyer)
    and @has_prices_of(story)
}

// Whether every price that's in the draft is this story's, whatever the habits.
pub spec fn Draft.has_prices_of(self, story: Story) -> Bool {
  @prices.size == story.offers().size
    and every at in 0..@prices.size { @prices[at] is none or @prices[at] == story.offers()[at] }
}

// Whether both habits are chosen, and no price is blank.
pub spec fn Draft.is_full(self) -> Bool {
  @seller is not none and @buyer is not none and every price in @prices { price is not none }
}

// Whether the offer at this position has this fault, going by the written prices.
spec fn Draft.shows(self, fault: Fault, at: Size) -> Bool {
  require at < @prices.size

  price = @prices[at] else return false
  is_ask = at % 2 == 0
  match fault {
    :wrong_way => at >= 2
      and @prices[at - 2] is some(own)
      and (if is_ask { price >= own } else { price <= own })
    :against_habit(habit, turn) => (if is_ask { @seller } else { @buyer }) == habit
      and @turn_for(habit, at) == turn
      and habit.counteroffer(turn) != price
    :ends_early | :never_ends => at >= 1
      and @prices[at - 1] is some(theirs)
      and (if is_ask { price <= theirs } else { price >= theirs }) == (fault == :ends_early)
      and (at < @prices.size - 1) == (fault == :ends_early)
  }
}

pub fn Draft.fault_at(self, at: Size) -> Fault? {
  require at < @prices.size

  // A player who is on the right track is never told that they've made a mistake.
  claim every story: Story {
    if @is_part_of(story) { result is none }
  }

  // The reason that's given is true of the prices that are written.
  claim if result is some(fault) { @shows(fault, at) }

  price = try @prices[at]
  if @concession_at(at) is some(coins) and coins <= 0 { return :wrong_way }
  if @habit(side_at(at)) is some(habit) and @turn_for(habit, at) is some(turn) {
    if habit.counteroffer(turn) != price { return :against_habit(habit, turn) }
  }

  gap = try @gap_after(at)
  is_last = at == @prices.size - 1
  if gap <= 0 and not is_last { return :ends_early }
  if gap > 0 and is_last { return :never_ends }
  none
}

pub fn Draft.first_fault(self) -> (Size, Fault)? {
  claim match result {
    some((at, fault)) => at < @prices.size
      and @fault_at(at) == fault
      and every earlier in 0..at { @fault_at(earlier) is none }
    none => every at in 0..@prices.size { @fault_at(at) is none }
  }

  for at in 0..@prices.size {
    if @fault_at(at) is some(fault) { return (at, fault) }
  }

  none
}

// No wrong price gets by: a full draft with no fault is just what its habits and openings give.
pub proof fn faultless_draft_is_a_story(draft: Draft, story: Story) {
  require draft.is_full() and draft.prices.size >= 2
  require every at in 0..draft.prices.size { draft.fault_at(at) is none }
  require draft.seller == story.seller and draft.buyer == story.buyer
  require draft.prices[0] == story.ask and draft.prices[1] == story.bid
  claim draft.is_part_of(story)

  prove every at in 0..draft.prices.size {
    at < story.offers().size and draft.prices[at] == story.offers()[at]
  }
}

// Whether the draft has both habits and both opening offers.
spec fn Draft.is_set_up(self) -> Bool {
  @seller is not none
    and @buyer is not none
    and @prices.size >= 2
    and @prices[0] is not none
    and @prices[1] is not none
}

// Fills in each blank of these sides that follows from the offers before it, as a clerk would.
// The clerk stops at a fault, rather than build on it.
pub fn Draft.with_blanks_filled(self, sides: [Side]) -> Draft {
  // The habits and all that's written stay as they are, and so do the other side's blanks.
  claim result.seller == @seller and result.buyer == @buyer and result.prices.size == @prices.size
  claim every at in 0..@prices.size {
    if @prices[at] is not none or not sides.has(side_at(at)) { result.prices[at] == @prices[at] }
  }

  // If the draft is true so far, then so is every price that's added.
  claim every story: Story {
    if @is_part_of(story) { result.is_part_of(story) }
  }

  // Nothing is added after a mistake that was there to be seen.
  claim every faulty in 0..@prices.size {
    if @fault_at(faulty) is not none {
      every at in faulty..@prices.size { result.prices[at] == @prices[at] }
    }
  }

  // Given both habits and both openings, the clerk finishes the deal.
  claim every story: Story {
    if @is_part_of(story) and @is_set_up() and sides.has(:seller) and sides.has(:buyer) {
      every price in result.prices { price is not none }
    }
  }

  var draft = self
  for at in 0..@prices.size {
    if draft.first_fault() is some((faulty, _)) and faulty < at { break }
    if @prices[at] is not none or not sides.has(side_at(at)) { continue }
    habit = @habit(side_at(at)) else continue
    turn = draft.turn_for(habit, at) else continue
    draft.prices[at] = habit.counteroffer(turn)
  }

  draft
}
