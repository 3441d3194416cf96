// How one deal goes. Its offers are a list: the seller's ask, the buyer's bid, and then their
// counteroffers in turn.
import ./habit { Difference, Habit, Price, Side, Turn }

// The two habits and the two opening offers, from which the whole of a deal follows.
pub data Story { seller: Habit, buyer: Habit, ask: Price, bid: Price }

pub fn Story.habit(self, side: Side) -> Habit {
  claim if side == :buyer { result == @buyer } else { result == @seller }

  if side == :seller { @seller } else { @buyer }
}

// Who makes the offer at this position.
pub fn side_at(at: Int) -> Side {
  if at % 2 == 0 { :seller } else { :buyer }
}

// How far the ask is above the bid, just after the offer at this position.
pub fn gap_after(offers: [Price], at: Int) -> Difference {
  require 1 <= at < offers.size

  if side_at(at) == :seller { offers[at] - offers[at - 1] } else { offers[at - 1] - offers[at] }
}

// How much the counteroffer at this position gave up.
pub fn concession_at(offers: [Price], at: Int) -> Difference {
  require 2 <= at < offers.size

  if side_at(at) == :seller { offers[at - 2] - offers[at] } else { offers[at] - offers[at - 2] }
}

// What the maker of the counteroffer at this position can see. It reads only earlier offers.
pub fn turn_at(offers: [Price], at: Int) -> Turn {
  require 2 <= at <= offers.size

  // The seller makes counteroffers 2, 4, 6 and so on, and the buyer answers each in the same round.
  claim at == 2 * result.round + (if result.side == :seller { 0 } else { 1 })
  claim result.own_offer == offers[at - 2]

  // The gap is the latest ask minus the latest bid.
  claim match result.side {
    :seller => result.gap == offers[at - 2] - offers[at - 1]
    :buyer => result.gap == offers[at - 1] - offers[at - 2]
  }

  // Their concession is how far the other side's latest offer came from their one before.
  claim match result.side {
    :seller if at == 2 => result.their_concession is none
    :seller => result.their_concession == offers[at - 1] - offers[at - 3]
    :buyer => result.their_concession == offers[at - 3] - offers[at - 1]
  }

  Turn {
    side: side_at(at),
    round: at / 2,
    own_offer: offers[at - 2],
    gap: gap_after(offers, at - 1),
    their_concession: if at > 2 { concession_at(offers, at - 1) } else { none },
  }
}

pub fn Story.offers(self) -> List<Price> {
  claim terminates
  claim never panics
  claim result.size >= 2 and result[0] == @ask and result[1] == @bid

  // Each person keeps to their habit.
  claim every at in 2..result.size {
    result[at] == @habit(side_at(at)).counteroffer(turn_at(result, at))
  }

  // A buyer never lowers an offer, and a seller never raises one.
  claim every at in 2..result.size {
    if at % 2 == 1 { result[at] > result[at - 2] } else { result[at] < result[at - 2] }
  }

  // The deal ends as soon as the offers meet or cross, and no sooner.
  claim every at in 1..result.size {
    (ask, bid) = if at % 2 == 0 {
      (result[at], result[at - 1])
    } else {
      (result[at - 1], result[at])
    }

    (bid >= ask) == (at == result.size - 1)
  }

  var offers: List<Price> = [@ask, @bid]
  while gap_after(offers, offers.size - 1) > 0 {
    decreases max(gap_after(offers, offers.size - 1), 0)
    invariant offers.size + max(gap_after(offers, offers.size - 1), 0) <= 100

    turn = turn_at(offers, offers.size)
    offers.push(@habit(turn.side).counteroffer(turn))
  }

  offers
}

// Whoever meets or crosses the other side's standing offer takes it.
pub fn Story.price(self) -> Price {
  // It's the latest offer of the side that didn't end the deal.
  spec made = @offers()
  claim result == made[made.size - 2]

  // No seller gets less than an offer that they'd had, and no buyer pays more than one.
  claim every at in 0..made.size - 1 {
    if side_at(at) == :buyer { result >= made[at] } else { result <= made[at] }
  }

  claim min(@bid, @ask) <= result <= max(@bid, @ask)

  offers = @offers()
  offers[offers.size - 2]
}
