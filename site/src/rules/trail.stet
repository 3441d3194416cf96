// Tears the slips of a ledger that handshakes can finish, each to suit its part in the puzzle.
import random { Rng }
import ./cast { Deal, Person, all_deals, buyers, deal_between, person_count, person_in, sellers }
import ./habit { Habit, Price, Side }
import ./haggle { side_at }
import ./level { Level }
import ./slip { Slip }
import ./tearing { TornDeal, draw_story, keeping, most_offers }

const tries_for_a_deal = 40

type Role =
  // It can be solved with nothing known, and proves both habits.
  | start
  // It proves this side's habit, once the other side's is known.
  | link(newcomer: Side)
  // It looks like a link, though the puzzle doesn't depend on it.
  | spare(newcomer: Side)
  // It has lost an opening offer, which can be worked out once both habits are known.
  | backward

pub fn tear_along_a_trail(
  edit rng: Rng,
  level: Level,
  habits: [Habit; person_count],
) -> Map<Deal, TornDeal>? {
  var torn_deals = Map<Deal, TornDeal>()
  for deal, role in plan_roles(edit rng, level) {
    seller = habits[Int(person_in(deal, :seller))]
    buyer = habits[Int(person_in(deal, :buyer))]
    var torn = tear_deal(edit rng, level, role, seller, buyer)
    if torn is none and role == :backward {
      torn = tear_deal(edit rng, level, :spare(draw_side(edit rng)), seller, buyer)
    }

    torn_deals[deal] = try torn
  }

  torn_deals
}

// Lays a trail of links from one starting deal to all eight people, and fills in round it.
fn plan_roles(edit rng: Rng, level: Level) -> Map<Deal, Role> {
  var known: List<Person> = [sellers[rng.below(4)], buyers[rng.below(4)]]
  var roles = Map<Deal, Role>()
  roles[deal_between(known[0], known[1])] = :start

  var newcomers = Person.all.filter(person => not known.has(person))
  rng.shuffle(edit newcomers)
  for newcomer in newcomers {
    partners = known.filter(person => person.side != newcomer.side)
    roles[deal_between(newcomer, partners[rng.below(partners.size)])] = :link(newcomer.side)
    known.push(newcomer)
  }

  var others = all_deals.filter(deal => not roles.has(deal))
  rng.shuffle(edit others)
  for i, deal in others {
    roles[deal] = if i < level.backward_deals { :backward } else { :spare(draw_side(edit rng)) }
  }

  roles
}

fn draw_side(edit rng: Rng) -> Side {
  if rng.below(2) == 0 { :seller } else { :buyer }
}

// Returns none if these two habits can't play this role. For example, a buyer who mirrors a seller
// who gives two coins looks just like a buyer who gives two coins.
fn tear_deal(edit rng: Rng, level: Level, role: Role, seller: Habit, buyer: Habit) -> TornDeal? {
  var fallback: TornDeal? = none
  for _ in 0..tries_for_a_deal {
    story = draw_story(edit rng, seller, buyer)
    torn = TornDeal { story, slip: tear(edit rng, level, role, story.offers()) }
    if not is_fair(torn, level, role) { continue }
    if starts_locked(torn, level) == (role != :start) { return torn }
    fallback = torn
  }

  fallback
}

fn tear(edit rng: Rng, level: Level, role: Role, offers: [Price]) -> Slip {
  var counteroffers = List.filled_by(offers.size - 2, i => i + 2)
  rng.shuffle(edit counteroffers)
  counteroffers.sort_by(at => order_of_keeping(level, role, at))

  // At least one counteroffer is always lost, so that there's something to restore.
  counteroffers.truncate(min(counteroffers_kept(level, role), offers.size - 3))
  openings: List<Int> = if role == :backward { [rng.below(2)] } else { [0, 1] }
  keeping(offers, openings + counteroffers)
}

table counteroffers_kept(level: Level, role: Role) -> Size {
  :apprentice | :start => 4
  _           | :start => 3
  _           | _      => 2
}

// The counteroffers with the lowest numbers are kept, and chance settles a tie. An apprentice sees
// a newcomer's first moves, a bookkeeper sees one of their moves, and an auditor comes in late.
fn order_of_keeping(level: Level, role: Role, at: Int) -> Int {
  match (level, role) {
    (:apprentice, :start) => at
    (:apprentice, :link(side) | :spare(side)) => if side_at(at) == side { at } else { most_offers }
    (:bookkeeper, :link(side) | :spare(side)) => if side_at(at) == side and at > 3 { 0 } else { 1 }
    (:auditor, :link(_) | :spare(_)) => if at > 3 { 0 } else { 1 }
    else => 0
  }
}

// Whether the deal can be solved when its role says that it can.
fn is_fair(torn: TornDeal, level: Level, role: Role) -> Bool {
  match role {
    :start => torn.slip.prices.size >= 6 and story_count(torn, level, []) == 1
    :link(newcomer) => story_count(torn, level, [newcomer.other()]) == 1
    :spare(_) => true
    // Seeking a habit and an opening at once is a chore, so this mustn't open any sooner.
    :backward => story_count(torn, level, [:seller, :buyer]) == 1
      and story_count(torn, level, [:seller]) > 1
      and story_count(torn, level, [:buyer]) > 1
  }
}

fn starts_locked(torn: TornDeal, level: Level) -> Bool { story_count(torn, level, []) > 1 }

// How many stories fit, for a player who knows the habits of these sides.
fn story_count(torn: TornDeal, level: Level, known: [Side]) -> Size {
  seller_habits: List<Habit> = if known.has(:seller) { [torn.story.seller] } else { level.habits() }
  buyer_habits: List<Habit> = if known.has(:buyer) { [torn.story.buyer] } else { level.habits() }
  torn.slip.stories(seller_habits, buyer_habits).size
}
