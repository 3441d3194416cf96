// Chooses one deal's opening offers, and tears its slip to suit its part in the puzzle.
import random { Rng }
import ./habit { Habit, Price, Side }
import ./haggle { Story, side_at }
import ./level { Level }
import ./slip { Slip }

// A slip in the ledger has room for this many offers.
pub const most_offers = 8

const tries_for_a_deal = 40
const tries_for_a_vague_deal = 10

pub type Role =
  // It can be solved with nothing known, and proves both habits.
  | start
  // It proves this side's habit, once the other side's is known.
  | link(newcomer: Side)
  // It looks like a link, though the puzzle doesn't depend on it.
  | spare(newcomer: Side)
  // It has lost an opening offer, which can be worked out once both habits are known.
  | backward

pub data TornDeal { story: Story, slip: Slip }

// Returns none if these two habits can't play this role. For example, a buyer who mirrors a seller
// who gives two coins looks just like a buyer who gives two coins.
pub fn tear_deal(
  edit rng: Rng,
  level: Level,
  role: Role,
  seller: Habit,
  buyer: Habit,
) -> TornDeal? {
  var fallback: TornDeal? = none
  for _ in 0..tries_for_a_deal {
    story = draw_story(edit rng, seller, buyer)
    torn = TornDeal { story, slip: tear(edit rng, level, role, story.offers()) }
    if not torn.is_fair(level, role) { continue }
    if torn.starts_locked(level) == (role != :start) { return torn }
    fallback = torn
  }

  fallback
}

// A deal has at least six offers, unless its two habits close every gap sooner than that.
fn draw_story(edit rng: Rng, seller: Habit, buyer: Habit) -> Story {
  bid = 12 + rng.below(37)
  var stories = List.filled_by(28, i => Story { seller, buyer, ask: bid + 5 + i, bid })
  stories.retain(story => story.offers().size <= most_offers)
  longest = stories.map(story => story.offers().size).max()
    else panic("a gap of 5 always closes within eight offers")
  stories.retain(story => story.offers().size >= min(longest, 6))
  stories[rng.below(stories.size)]
}

fn tear(edit rng: Rng, level: Level, role: Role, offers: [Price]) -> Slip {
  var counteroffers = List.filled_by(offers.size - 2, i => i + 2)
  rng.shuffle(edit counteroffers)
  counteroffers.sort_by(at => order_of_keeping(level, role, at))

  // At least one counteroffer is always lost, so that there's something to restore.
  counteroffers.truncate(min(counteroffers_kept(level, role), offers.size - 3))
  openings: List<Int> = if role == :backward { [rng.below(2)] } else { [0, 1] }
  keeping(offers, openings + counteroffers)
}

fn keeping(offers: [Price], kept: [Int]) -> Slip {
  Slip { prices: List.filled_by(offers.size, at => if kept.has(at) { offers[at] } else { none }) }
}

table counteroffers_kept(level: Level, role: Role) -> Size {
  :apprentice | :start => 4
  _           | :start => 3
  _           | _      => 2
}

// The counteroffers with the lowest numbers are kept, and chance settles a tie. An apprentice sees
// a newcomer's first moves, a bookkeeper sees one of their moves, and an auditor comes in late.
fn order_of_keeping(level: Level, role: Role, at: Int) -> Int {
  match (level, role) {
    (:apprentice, :start) => at
    (:apprentice, :link(side) | :spare(side)) => if side_at(at) == side { at } else { most_offers }
    (:bookkeeper, :link(side) | :spare(side)) => if side_at(at) == side and at > 3 { 0 } else { 1 }
    (:auditor, :link(_) | :spare(_)) => if at > 3 { 0 } else { 1 }
    else => 0
  }
}

// Whether the deal can be solved when its role says that it can.
fn TornDeal.is_fair(self, level: Level, role: Role) -> Bool {
  match role {
    :start => @slip.prices.size >= 6 and @story_count(level, []) == 1
    :link(newcomer) => @story_count(level, [newcomer.other()]) == 1
    :spare(_) => true
    // Seeking a habit and an opening at once is a chore, so this mustn't open any sooner.
    :backward => @story_count(level, [:seller, :buyer]) == 1
      and @story_count(level, [:seller]) > 1
      and @story_count(level, [:buyer]) > 1
  }
}

fn TornDeal.starts_locked(self, level: Level) -> Bool { @story_count(level, []) > 1 }

// How many stories fit, for a player who knows the habits of these sides.
fn TornDeal.story_count(self, level: Level, known: [Side]) -> Size {
  sellers: List<Habit> = if known.has(:seller) { [@story.seller] } else { level.habits() }
  buyers: List<Habit> = if known.has(:buyer) { [@story.buyer] } else { level.habits() }
  @slip.stories(sellers, buyers).size
}

// A deal that keeps both openings, and still has a story in which the seller has one of these wrong
// habits, and one in which the buyer has one of those. Returns none if chance doesn't find one.
pub fn tear_vaguely(
  edit rng: Rng,
  level: Level,
  seller: Habit,
  buyer: Habit,
  seller_decoys: [Habit],
  buyer_decoys: [Habit],
) -> TornDeal? {
  for _ in 0..tries_for_a_vague_deal {
    story = draw_story(edit rng, seller, buyer)
    offers = story.offers()
    rivals = keeping(offers, [0, 1]).stories(level.habits(), level.habits())
    for kept in ways_to_keep(edit rng, offers.size) {
      slip = keeping(offers, kept)
      if rivals.any(rival => seller_decoys.has(rival.seller) and slip.fits(rival))
          and rivals.any(rival => buyer_decoys.has(rival.buyer) and slip.fits(rival)) {
        return TornDeal { story, slip }
      }
    }
  }

  none
}

// Each way to keep the openings and two counteroffers, and then each way to keep them and one. All
// of them lose something.
fn ways_to_keep(edit rng: Rng, offer_count: Size) -> List<List<Int>> {
  var ways = List<List<Int>>()
  for later in 2..offer_count {
    ways.push([0, 1, later])
    for earlier in 2..later { ways.push([0, 1, earlier, later]) }
  }

  ways.retain(kept => kept.size < offer_count)
  rng.shuffle(edit ways)
  ways.sorted_by(kept => -kept.size)
}
