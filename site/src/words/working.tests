fn turn(own_offer: Int, gap: Int, their_concession: Int?) -> Turn {
  Turn { side: :buyer, round: 2, own_offer, gap, their_concession }
}

test "the working shows a fraction and its rounding only where there is one" {
  expect working(:half, turn(20, 12, 3)) == "half of 12"
  expect working(:half, turn(20, 13, 3)) == "half of 13 is 6½, rounded up"
  expect working(:half, turn(20, 1, 3)) == "half of 1 is ½, rounded up"
  expect working(:third, turn(20, 11, 3)) == "a third of 11 is 3⅔, rounded down"
  expect working(:third, turn(20, 2, 3)) == "a third of 2, but at least 1"
  expect working(:tithe, turn(41, 9, 3)) == "a tenth is 4.1, rounded up"
  expect working(:tithe, turn(40, 9, 3)) == "a tenth of 40"
}

test "the working names what a habit went by" {
  expect working(:mirror, turn(20, 9, 6)) == "matching their 6"
  expect working(:mirror, turn(20, 9, none)) == "nothing to match yet"
  expect working(:outdo, turn(20, 9, 6)) == "1 more than their 6"
  expect working(:cooling, turn(20, 9, 6)) == "second concession"
}

test "the working has words for a first move, and for the habits that go by nothing" {
  expect working(:outdo, turn(20, 9, none)) == "nothing to beat yet"
  expect working(:two, turn(20, 9, 6)) == "always 2"
  expect working(:four, turn(20, 9, 6)) == "always 4"
  expect working(:fives, turn(20, 9, 6)) == "to the next multiple of 5"
  expect working(:warming, Turn { ..turn(20, 9, 6), round: 1 }) == "first concession"
  expect working(:warming, Turn { ..turn(20, 9, 6), round: 3 }) == "third concession"
}

test "a third's working is right on each side of its least gap" {
  expect working(:third, turn(20, 3, 3)) == "a third of 3"
  expect working(:third, turn(20, 4, 3)) == "a third of 4 is 1⅓, rounded down"
}

// Deal 6 is between Suki and Bram.
test "a fault names the offer, and the rule that it breaks" {
  expect describe_fault(6, 2, :wrong_way)
    == "Suki’s second offer has to be lower than the one before. A seller only comes down."
  expect describe_fault(6, 3, :ends_early)
    == "Bram’s second offer would end the deal, but the ledger shows that they went on."
  expect describe_fault(6, 7, :never_ends)
    == "Bram’s fourth offer ended the deal, so it has to meet or cross the other side’s."
  expect describe_fault(6, 5, :against_habit(:outdo, turn(20, 9, 6)))
    == "Bram’s third offer doesn’t fit “One better”, which would give up 7 here (1 more than their 6)."
}
