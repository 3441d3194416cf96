fn turn(own_offer: Int, gap: Int, their_concession: Int?) -> Turn {
  Turn { side: :buyer, round: 2, own_offer, gap, their_concession }
}

test "the working shows a fraction and its rounding only where there is one" {
  expect working(:half, turn(20, 12, 3)) == "half of 12"
  expect working(:half, turn(20, 13, 3)) == "half of 13 is 6½, rounded up"
  expect working(:half, turn(20, 1, 3)) == "half of 1 is ½, rounded up"
  expect working(:third, turn(20, 11, 3)) == "a third of 11 is 3⅔, rounded down"
  expect working(:third, turn(20, 2, 3)) == "a third of 2, but at least 1"
  expect working(:tithe, turn(41, 9, 3)) == "a tenth is 4.1, rounded up"
  expect working(:tithe, turn(40, 9, 3)) == "a tenth of 40"
}

test "the working names what a habit went by" {
  expect working(:mirror, turn(20, 9, 6)) == "matching their 6"
  expect working(:mirror, turn(20, 9, none)) == "nothing to match yet"
  expect working(:outdo, turn(20, 9, 6)) == "1 more than their 6"
  expect working(:cooling, turn(20, 9, 6)) == "second concession"
}
