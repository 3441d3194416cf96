// Tears the slips of a magistrate's ledger, so that none gives a habit away by itself.
import random { Rng }
import ./cast { Deal, Person, all_deals, person_count, person_in }
import ./habit { Habit }
import ./level { Level }
import ./tearing { TornDeal, draw_story, keeping }

const tries_for_a_vague_deal = 10

// Every slip allows each of its people a decoy, which is a wrong habit. Two latecomers keep one
// decoy through all four of their slips, so that they can't be proved at the start. Leaving that to
// chance would take several times as long.
pub fn tear_with_decoys(
  edit rng: Rng,
  level: Level,
  habits: [Habit; person_count],
) -> Map<Deal, TornDeal>? {
  latecomers = rng.sample(Person.all, 2)
  var decoys = Person.all.map(person => level.habits().filter(it => it != habits[Int(person)]))
  var torn_deals = Map<Deal, TornDeal>()
  for deal in all_deals {
    (seller, buyer) = (person_in(deal, :seller), person_in(deal, :buyer))
    torn = try tear_vaguely(
      edit rng,
      level,
      habits[Int(seller)],
      habits[Int(buyer)],
      decoys[Int(seller)],
      decoys[Int(buyer)],
    )

    for person in latecomers {
      if person != seller and person != buyer { continue }
      stories = torn.slip.stories(level.habits(), level.habits())
      decoys[Int(person)].retain(decoy => stories.any(story => story.habit(person.side) == decoy))
    }

    torn_deals[deal] = torn
  }

  torn_deals
}

// A deal that keeps both openings, and still has a story in which the seller has one of these wrong
// habits, and one in which the buyer has one of those. Returns none if chance doesn't find one.
fn tear_vaguely(
  edit rng: Rng,
  level: Level,
  seller: Habit,
  buyer: Habit,
  seller_decoys: [Habit],
  buyer_decoys: [Habit],
) -> TornDeal? {
  for _ in 0..tries_for_a_vague_deal {
    story = draw_story(edit rng, seller, buyer)
    offers = story.offers()
    rivals = keeping(offers, [0, 1]).stories(level.habits(), level.habits())
    for kept in ways_to_keep(edit rng, offers.size) {
      slip = keeping(offers, kept)
      if rivals.any(rival => seller_decoys.has(rival.seller) and slip.fits(rival))
          and rivals.any(rival => buyer_decoys.has(rival.buyer) and slip.fits(rival)) {
        return TornDeal { story, slip }
      }
    }
  }

  none
}

// Each way to keep the openings and two counteroffers, and then each way to keep them and one. All
// of them lose something.
fn ways_to_keep(edit rng: Rng, offer_count: Size) -> List<List<Int>> {
  var ways = List<List<Int>>()
  for later in 2..offer_count {
    ways.push([0, 1, later])
    for earlier in 2..later { ways.push([0, 1, earlier, later]) }
  }

  ways.retain(kept => kept.size < offer_count)
  rng.shuffle(edit ways)
  ways.sorted_by(kept => -kept.size)
}
