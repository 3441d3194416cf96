// The eight people, and the sixteen deals between them.
import ./habit { Side }

pub table Person | title: Str | side: Side {
  mira           | "Mira"     | :seller
  otto           | "Otto"     | :seller
  suki           | "Suki"     | :seller
  tariq          | "Tariq"    | :seller
  ada            | "Ada"      | :buyer
  bram           | "Bram"     | :buyer
  cleo           | "Cleo"     | :buyer
  dov            | "Dov"      | :buyer
}

pub const sellers: [Person; 4] = [:mira, :otto, :suki, :tariq]
pub const buyers: [Person; 4] = [:ada, :bram, :cleo, :dov]
pub const person_count = 8
pub const deal_count = 16

// Deals are numbered as the ledger is read, with a row for each buyer and a column for each seller.
pub type Deal = Int where 0 <= it < deal_count

pub const all_deals: List<Deal> = List.filled_by(deal_count, deal => deal)

pub fn person_in(deal: Deal, side: Side) -> Person {
  claim result.side == side

  if side == :seller { sellers[deal % 4] } else { buyers[deal / 4] }
}

// The two may be given in either order.
pub fn deal_between(one: Person, other: Person) -> Deal {
  require one.side != other.side
  claim person_in(result, one.side) == one and person_in(result, other.side) == other

  (seller, buyer) = if one.side == :seller { (one, other) } else { (other, one) }
  (Int(buyer) - 4) * 4 + Int(seller)
}

// This person's four deals, in the board's order.
pub fn deals_of(person: Person) -> List<Deal> {
  claim every deal: Deal { result.has(deal) == (person_in(deal, person.side) == person) }
  claim every later in 0..result.size {
    every earlier in 0..later { result[earlier] < result[later] }
  }

  all_deals.filter(deal => person_in(deal, person.side) == person)
}
