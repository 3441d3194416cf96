// Which deals are locked, open or settled, and which one to try next.
import ./cast { Deal, all_deals, deal_count }
import ./level { LedgerNumber, Level }
import ./notes { progress_after }
import ./progress { Progress }
import ./setter { set_puzzle }
import ./step { Step }

pub type Standing = locked | open | settled

// The lists have an item for each deal, except for `open_deals`.
pub data Survey {
  story_counts: List<Size>,
  standings: List<Standing>,
  open_deals: List<Deal>,
  next_deal: Deal?,
}

pub fn Survey.of(progress: Progress) -> Survey {
  claim result.story_counts.size == deal_count and result.standings.size == deal_count
  claim every deal: Deal {
    result.story_counts[deal] == progress.possible_stories(deal).size
  }

  claim every deal: Deal {
    (result.standings[deal] == :settled) == (progress.settled_story(deal) is not none)
      and (result.standings[deal] == :open) == progress.is_open(deal)
      and result.open_deals.has(deal) == progress.is_open(deal)
  }

  claim if result.next_deal is some(next) {
    progress.is_open(next)
  } else {
    progress.is_at_an_end()
  }

  story_counts: List<Size> = all_deals.map(deal => progress.possible_stories(deal).size)
  standings = all_deals.map(deal => standing(progress, deal, story_counts[deal]))
  open_deals = all_deals.filter(deal => standings[deal] == :open)

  // A deal that would prove a habit comes before one that's only arithmetic.
  next_deal = open_deals.min_by(deal => progress.unproved_in(deal).is_empty())
  Survey { story_counts, standings, open_deals, next_deal }
}

fn standing(progress: Progress, deal: Deal, story_count: Size) -> Standing {
  if progress.settled_story(deal) is not none { return :settled }
  if story_count == 1 { :open } else { :locked }
}

// Whatever a save holds, there's a next deal until the ledger is finished. The hint at a locked
// deal relies on this, and so does the button that closes the books.
pub proof fn next_deal_until_finished(level: Level, number: LedgerNumber, steps: [Step]) {
  claim if set_puzzle(level, number) returns puzzle
      and progress_after(puzzle.ledger, steps) returns progress
      and Survey.of(progress) returns survey {
    (survey.next_deal is none) == progress.is_finished()
  }
}
