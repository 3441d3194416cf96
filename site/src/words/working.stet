// Puts the arithmetic of an offer, and what's wrong with one, into words.
import ../rules/cast { Deal, person_in }
import ../rules/draft { Fault }
import ../rules/habit { Habit, Turn }
import ../rules/haggle { side_at }

// How a habit arrives at its concession, with any rounding spelled out.
pub fn working(habit: Habit, turn: Turn) -> Text {
  match habit {
    :two => "always 2"
    :four => "always 4"
    :half => share("half", turn.gap, ["", "½"], "up")
    :third if turn.gap < 3 => "a third of {turn.gap}, but at least 1"
    :third => share("a third", turn.gap, ["", "⅓", "⅔"], "down")
    :tithe if turn.own_offer % 10 == 0 => "a tenth of {turn.own_offer}"
    :tithe => "a tenth is {turn.own_offer / 10}.{turn.own_offer % 10}, rounded up"
    :mirror => if turn.their_concession is some(coins) {
      "matching their {coins}"
    } else {
      "nothing to match yet"
    }
    :outdo => if turn.their_concession is some(coins) {
      "1 more than their {coins}"
    } else {
      "nothing to beat yet"
    }
    :warming | :cooling => "{ordinal(turn.round)} concession"
    :fives => "to the next multiple of 5"
  }
}

// `fractions` has the sign for each remainder, so its size is what the gap is divided by.
fn share(name: Str, gap: Int, fractions: [Str], rounding: Str) -> Text {
  (whole, rest) = (gap.floor_div(fractions.size), gap.floor_mod(fractions.size))
  if rest == 0 { return "{name} of {gap}" }
  "{name} of {gap} is {if whole == 0 { "" } else { "{whole}" }}{fractions[rest]}, rounded {rounding}"
}

table ordinal(number: Int) -> Str {
  1    => "first"
  2    => "second"
  3    => "third"
  4    => "fourth"
  else => "next"
}

// For example, "Otto’s second offer".
pub fn offer_name(deal: Deal, at: Size) -> Text {
  "{person_in(deal, side_at(at)).title}’s {ordinal(at / 2 + 1)} offer"
}

pub fn describe_fault(deal: Deal, at: Size, fault: Fault) -> Text {
  offer = offer_name(deal, at)
  match fault {
    :wrong_way if side_at(at) == :buyer =>
      "{offer} has to be higher than the one before. A buyer only goes up."
    :wrong_way => "{offer} has to be lower than the one before. A seller only comes down."
    :against_habit(habit, turn) => "{offer} doesn’t fit “{habit.title}”, which would give up {habit.concession(turn)} here ({working(habit, turn)})."
    :ends_early => "{offer} would end the deal, but the ledger shows that they went on."
    :never_ends => "{offer} ended the deal, so it has to meet or cross the other side’s."
  }
}
