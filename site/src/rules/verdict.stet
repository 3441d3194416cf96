// Judges a deal that the player says they've restored.
import ./cast { Deal }
import ./draft { Draft, Fault }
import ./habit { Side }
import ./ledger { Solution }
import ./progress { Progress }

pub type Verdict =
  | accepted
  | faulty(at: Size, fault: Fault)
  | blank(at: Size)
  | no_habit(Side)
  // The draft is one story that fits, but the evidence allows others too.
  | unproved

pub fn judge(progress: Progress, deal: Deal, draft: Draft) -> Verdict {
  spec stories = progress.possible_stories(deal)
  claim (result == :accepted) == (stories.size == 1 and draft == Draft.of(stories[0]))

  // A lucky guess at a locked deal isn't accepted, and nor is anything that could be wrong.
  claim every solution: Solution {
    if result == :accepted and progress.ledger.allows(solution) {
      draft == Draft.of(solution.story(deal))
    }
  }

  // Each refusal gives a true reason.
  claim match result {
    :accepted => true
    :faulty(at, fault) => at < draft.prices.size and draft.fault_at(at) == fault
    :blank(at) => at < draft.prices.size and draft.prices[at] is none
    :no_habit(side) => draft.habit(side) is none
    :unproved => draft.is_full() and every at in 0..draft.prices.size { draft.fault_at(at) is none }
  }

  if progress.possible_stories(deal) is [story] and draft == Draft.of(story) { return :accepted }
  if draft.first_fault() is some((at, fault)) { return :faulty(at, fault) }
  if draft.prices.find(none) is some(at) { return :blank(at) }
  if draft.seller is none { return :no_habit(:seller) }
  if draft.buyer is none { return :no_habit(:buyer) }
  :unproved
}
