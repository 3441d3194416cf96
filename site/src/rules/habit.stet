// The bargaining habits, and how many coins each one gives up on a turn.

pub const top_price = 99

pub type Price = Int where 1 <= it <= top_price, "An offer is from 1 to 99 coins."
pub type Difference = Int where -top_price < it < top_price
pub type Side = seller | buyer

pub fn Side.other(self) -> Side {
  if self == :seller { :buyer } else { :seller }
}

// The easier ledgers use only the first few of these, so the simplest come first.
pub table Habit | title: Str     | rule: Str {
  two           | "Two coins"    | "Gives up 2 coins every time."
  four          | "Four coins"   | "Gives up 4 coins every time."
  half          | "Half the gap" | "Gives up half the gap, rounded up."
  mirror        | "Mirror"       | "Matches the other side’s last concession, or gives 3 if there’s none yet."
  warming       | "Warming up"   | "Gives up 1 coin, then 2, then 3."
  fives         | "Round fives"  | "Moves on to the next multiple of 5."
  third         | "A third"      | "Gives up a third of the gap, rounded down, but at least 1."
  outdo         | "One better"   | "Gives 1 more than the other side last did, or 1 if they haven’t yet."
  cooling       | "Cooling off"  | "Gives up 5 coins, then 4, then 3."
  tithe         | "A tenth"      | "Gives up a tenth of their own last offer, rounded up."
}

// All that a habit may go by, at the moment when someone has to make a counteroffer.
pub data Turn {
  side: Side,
  // This is 1 for a person's first counteroffer, 2 for their second, and so on.
  round: Size,
  own_offer: Price,
  gap: Difference,
  // This is none until the other side has made a counteroffer.
  their_concession: Difference?,
}

pub fn Habit.concession(self, turn: Turn) -> Int {
  // Nobody stands still, which is why every deal ends.
  claim result >= 1

  claim if self == :two { result == 2 }
  claim if self == :four { result == 4 }
  claim if self == :warming and turn.round >= 1 { result == turn.round }
  claim if self == :cooling {
    if turn.round <= 5 { result + turn.round == 6 } else { result == 1 }
  }

  // These go by the other side's last concession, which in a real deal is at least 1.
  claim match turn.their_concession {
    some(theirs) => if theirs >= 1 {
      (if self == :mirror { result == theirs }) and (if self == :outdo { result == theirs + 1 })
    }
    none => (if self == :mirror { result == 3 }) and (if self == :outdo { result == 1 })
  }

  // These say what the rounding on each card means, without dividing.
  claim if self == :half and turn.gap >= 1 { turn.gap <= 2 * result <= turn.gap + 1 }
  claim if self == :third and turn.gap >= 3 { turn.gap - 2 <= 3 * result <= turn.gap }
  claim if self == :third and turn.gap < 3 { result == 1 }
  claim if self == :tithe { turn.own_offer <= 10 * result <= turn.own_offer + 9 }
  claim if self == :fives {
    landing = if turn.side == :buyer { turn.own_offer + result } else { turn.own_offer - result }
    landing % 5 == 0 and result <= 5
  }

  coins = match self {
    :two => 2
    :four => 4
    :half => turn.gap.ceil_div(2)
    :mirror => turn.their_concession else 3
    :warming => turn.round
    :fives => distance_to_five(turn)
    :third => turn.gap / 3
    :outdo => (turn.their_concession else 0) + 1
    :cooling => 6 - turn.round
    :tithe => turn.own_offer.ceil_div(10)
  }

  max(coins, 1)
}

// Someone who already stands on a multiple of 5 moves a full 5 coins.
fn distance_to_five(turn: Turn) -> Int {
  match turn.side {
    :buyer => 5 - turn.own_offer.floor_mod(5)
    :seller => (turn.own_offer - 1).floor_mod(5) + 1
  }
}

// Nobody offers less than 1 coin or more than 99. An offer at either limit ends the deal.
pub fn Habit.counteroffer(self, turn: Turn) -> Price {
  // The offer moves toward the other side by the whole concession, unless a limit stops it.
  spec moved = if turn.side == :buyer { result - turn.own_offer } else { turn.own_offer - result }
  spec is_at_limit = if turn.side == :buyer { result == 99 } else { result == 1 }
  claim moved == @concession(turn) or (is_at_limit and moved < @concession(turn))

  match turn.side {
    :buyer => min(turn.own_offer + @concession(turn), top_price)
    :seller => max(turn.own_offer - @concession(turn), 1)
  }
}
