// What trail.stet and decoys.stet share: choosing a deal's opening offers, and tearing its slip.
import random { Rng }
import ./habit { Habit, Price }
import ./haggle { Story }
import ./slip { Slip }

// A slip in the ledger has room for this many offers.
pub const most_offers = 8

pub data TornDeal { story: Story, slip: Slip }

// A deal has at least six offers, unless its two habits close every gap sooner than that.
pub fn draw_story(edit rng: Rng, seller: Habit, buyer: Habit) -> Story {
  bid = 12 + rng.below(37)
  var stories = List.filled_by(28, i => Story { seller, buyer, ask: bid + 5 + i, bid })
  stories.retain(story => story.offers().size <= most_offers)
  longest = stories.map(story => story.offers().size).max()
    else panic("a gap of 5 always closes within eight offers")
  stories.retain(story => story.offers().size >= min(longest, 6))
  stories[rng.below(stories.size)]
}

pub fn keeping(offers: [Price], kept: [Int]) -> Slip {
  Slip { prices: List.filled_by(offers.size, at => if kept.has(at) { offers[at] } else { none }) }
}
