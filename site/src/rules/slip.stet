// What survives of one deal, and the search for every story that could lie behind it.
import ./habit { Habit, Price, top_price }
import ./haggle { Story }

// There's a place for each offer that was made, so a slip always shows how long the deal lasted.
pub data Slip { prices: List<Price?> } where prices.size >= 2

pub fn Slip.fits(self, story: Story) -> Bool {
  claim result
    == (story.offers().size == @prices.size
      and every at in 0..@prices.size { @prices[at] is none or @prices[at] == story.offers()[at] })

  offers = story.offers()
  if offers.size != @prices.size { return false }
  for at, price in @prices {
    if price is some(written) and written != offers[at] { return false }
  }

  true
}

// Every story that fits this slip, in which the two people have one of these habits each.
pub fn Slip.stories(self, sellers: [Habit], buyers: [Habit]) -> List<Story> {
  require sellers.size <= Habit.all.size and buyers.size <= Habit.all.size
  claim terminates
  claim never panics
  claim every story: Story {
    result.has(story) == (sellers.has(story.seller) and buyers.has(story.buyer) and @fits(story))
  }

  claim if sellers.all_distinct(habit => habit) and buyers.all_distinct(habit => habit) {
    result.all_distinct(story => story)
  }

  openings = pairs(possible_prices(@prices[0]), possible_prices(@prices[1]))
  habits = pairs(sellers, buyers)
  var found = List<Story>()
  for done, (seller, buyer) in habits {
    invariant every story: Story {
      found.has(story) == (habits[..done].has((story.seller, story.buyer)) and @fits(story))
    }

    tried = openings.map(((ask, bid)) => Story { seller, buyer, ask, bid })
    found.extend(tried.filter(story => @fits(story)))
  }

  found
}

fn pairs<T: Copy + Equal>(firsts: [T], seconds: [T]) -> List<(T, T)> {
  require firsts.size <= top_price and seconds.size <= top_price
  claim terminates
  claim never panics
  claim result.size <= top_price * top_price
  claim every a: T, b: T { result.has((a, b)) == (firsts.has(a) and seconds.has(b)) }
  claim if firsts.all_distinct(a => a) and seconds.all_distinct(b => b) {
    result.all_distinct(pair => pair)
  }

  var all = List<(T, T)>()
  for done, first in firsts {
    invariant all.size <= done * top_price

    all.extend(seconds.map(second => (first, second)))
  }

  all
}

// An opening offer that's torn away could have been anything.
fn possible_prices(written: Price?) -> List<Price> {
  claim every price: Price { result.has(price) == (written is none or written == price) }
  claim result.all_distinct(price => price) and result.size <= top_price
  claim terminates
  claim never panics

  if written is some(price) { return [price] }
  var prices = List<Price>()
  for price in 1..=top_price { prices.push(price) }
  prices
}
