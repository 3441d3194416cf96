// The totals of a ledger's settled deals.
import ./cast { Person, all_deals, deals_of }
import ./haggle { Story }
import ./habit { Side }
import ./progress { Progress }

// How far it is from this side's opening offer to the price paid.
fn coins_given_up(story: Story, side: Side) -> Int {
  claim if story.bid <= story.ask {
    result == (story.price() - if side == :seller { story.ask } else { story.bid }).abs()
  }

  if side == :seller { story.ask - story.price() } else { story.price() - story.bid }
}

// Between them, the two people give up just the opening gap.
pub proof fn the_gap_is_shared(story: Story) {
  claim coins_given_up(story, :seller) + coins_given_up(story, :buyer) == story.ask - story.bid
}

pub data Account { key person: Person, given_up: Int }

// Everyone's concessions over all of their deals, with the hardest bargainer first.
pub fn accounts(progress: Progress) -> List<Account> {
  Person.all.map(person => account_of(progress, person)).sorted_by(account => account.given_up)
}

fn account_of(progress: Progress, person: Person) -> Account {
  stories = deals_of(person).filter_map(deal => progress.settled_story(deal))
  Account { person, given_up: stories.sum(story => coins_given_up(story, person.side)) }
}

pub fn takings(progress: Progress) -> Int {
  all_deals.filter_map(deal => progress.settled_story(deal)).sum(story => story.price())
}
