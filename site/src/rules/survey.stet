// Which deals are locked, open or settled, and what to try next.
import ./cast { Deal, Person, all_deals, deal_count }
import ./level { LedgerNumber, Level }
import ./progress { Progress }
import ./setter { set_puzzle }
import ./step { Step, progress_after }

pub type DealState = locked | open | settled

// The lists have an item for each deal, except for `open_deals`.
pub data Survey {
  story_counts: List<Size>,
  states: List<DealState>,
  open_deals: List<Deal>,
  next_step: Step?,
}

pub fn Survey.of(progress: Progress) -> Survey {
  claim result.story_counts.size == deal_count and result.states.size == deal_count
  claim every deal: Deal {
    result.story_counts[deal] == progress.possible_stories(deal).size
  }

  claim every deal: Deal {
    (result.states[deal] == :settled) == (progress.settled_story(deal) is not none)
      and (result.states[deal] == :open) == progress.is_open(deal)
      and result.open_deals.has(deal) == progress.is_open(deal)
  }

  // A dossier is next only when no deal is open.
  claim match result.next_step {
    some(:deal(deal)) => progress.is_open(deal)
    some(:dossier(person)) => progress.has_no_open_deal() and progress.can_prove(person)
    none => progress.has_no_open_deal() and progress.has_nobody_to_prove()
  }

  story_counts: List<Size> = all_deals.map(deal => progress.possible_stories(deal).size)
  states = all_deals.map(deal => state_of(progress, deal, story_counts[deal]))
  open_deals = all_deals.filter(deal => states[deal] == :open)

  // A deal that would prove a habit comes before one that's only arithmetic.
  next_deal = open_deals.min_by(deal => progress.unproved_in(deal).is_empty())
  next_step: Step? = match next_deal {
    some(deal) => Step.deal(deal)
    none => first_to_prove(progress).map(person => Step.dossier(person))
  }

  Survey { story_counts, states, open_deals, next_step }
}

fn first_to_prove(progress: Progress) -> Person? {
  claim if result is some(person) {
    progress.can_prove(person)
  } else {
    progress.has_nobody_to_prove()
  }

  Person.all.first_where(person => progress.is_provable(person))
}

fn state_of(progress: Progress, deal: Deal, story_count: Size) -> DealState {
  if progress.settled_story(deal) is not none { return :settled }
  if story_count == 1 { :open } else { :locked }
}

// Whatever a save holds, there's a next step until the ledger is finished. The hint at a locked
// deal relies on this, and so does the button that closes the books.
pub proof fn next_step_until_finished(level: Level, number: LedgerNumber, steps: [Step]) {
  claim if set_puzzle(level, number) returns puzzle
      and progress_after(puzzle.ledger, steps) returns progress
      and Survey.of(progress) returns survey {
    (survey.next_step is none) == progress.is_finished()
  }
}
