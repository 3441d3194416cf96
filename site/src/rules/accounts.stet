// The totals of a ledger's settled deals.
import ./cast { Person, all_deals, deal_between }
import ./haggle { Story, side_at }
import ./habit { Side }
import ./progress { Progress }

// How far this side moved from its opening offer.
fn coins_given_up(story: Story, side: Side) -> Int {
  offers = story.offers()
  last = offers.size - 1
  final_offer = offers[if side_at(last) == side { last } else { last - 1 }]
  if side == :seller { story.ask - final_offer } else { final_offer - story.bid }
}

pub data Account { key person: Person, given_up: Int }

// Everyone's concessions over all of their deals, with the hardest bargainer first.
pub fn accounts(progress: Progress) -> List<Account> {
  Person.all.map(person => account_of(progress, person)).sorted_by(account => account.given_up)
}

fn account_of(progress: Progress, person: Person) -> Account {
  partners = Person.all.filter(other => other.side != person.side)
  stories = partners.filter_map(other => progress.settled_story(deal_between(person, other)))
  Account { person, given_up: stories.sum(story => coins_given_up(story, person.side)) }
}

pub fn takings(progress: Progress) -> Int {
  all_deals.filter_map(deal => progress.settled_story(deal)).sum(story => story.price())
}
