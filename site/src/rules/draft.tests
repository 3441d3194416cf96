// Half the gap against two coins goes 41, 20, 30, 22, 26, 24, 25, 26.
fn draft(prices: List<Price?>) -> Draft { Draft { seller: :half, buyer: :two, prices } }

test "a buyer who lowers or repeats an offer is at fault, even with no habit chosen" {
  for offer in [19, 20] {
    lowered = Draft { seller: none, buyer: none, prices: [41, 20, none, offer, none] }
    expect lowered.fault_at(3) == :wrong_way
  }
}

test "an offer is checked as soon as the offers that its habit goes by are known" {
  expect draft([41, 20, none, 23, none, none]).fault_at(3) is some(:against_habit(:two, _))
  expect draft([41, 20, 31, none, none, none]).fault_at(2) is some(:against_habit(:half, _))
  expect draft([41, none, 31, none, none, none]).fault_at(2) is none
}

test "the offers have to meet at the last one, and not before" {
  expect draft([41, 20, 30, 22]).fault_at(3) == :never_ends
  expect draft([24, 20, 22, 22, none]).fault_at(3) == :ends_early
  expect draft([20, 20, none]).fault_at(1) == :ends_early
}

test "a full draft with one price changed has a fault, unless it's another true story" (
  story: Story,
  place: u8,
  price: Price,
) {
  var changed = Draft.of(story)
  changed.prices[Int(place) % changed.prices.size] = price
  retold = Story { ..story, ask: changed.prices[0] else 1, bid: changed.prices[1] else 1 }
  expect (changed.first_fault() is none) == (changed == Draft.of(retold))
}

test "the sums are done only for the sides asked for, and only as far as they follow" {
  blank = draft([41, 20, none, none, none, none, none, none])
  expect blank.with_blanks_filled([:seller]).prices == [41, 20, 30, none, none, none, none, none]
  expect blank.with_blanks_filled([:buyer]).prices == [41, 20, none, 22, none, 24, none, 26]
  expect blank.with_blanks_filled([:seller, :buyer]).prices == [41, 20, 30, 22, 26, 24, 25, 26]
}

test "the sums leave what the player wrote, and go no further than a mistake" {
  expect draft([41, 20, none, 23, none, none]).with_blanks_filled([:seller, :buyer]).prices
    == [41, 20, 30, 23, none, none]
}

test "no habit is applied to a gap that has already closed" {
  expect draft([41, 20, 30, 35, 28, none]).turn_for(:half, 4) is none
}

test "the sums restore any deal from its opening" (story: Story) {
  full = Draft.of(story)
  prices = List.filled_by(full.prices.size, at => if at < 2 { full.prices[at] } else { none })
  expect Draft { ..full, prices }.with_blanks_filled([:seller, :buyer]) == full
}
