// Judges a deal that the player says they've restored.
import ./cast { Deal, person_in }
import ./draft { Draft, Fault, faultless_draft_is_a_story }
import ./habit { Side }
import ./haggle { Story }
import ./ledger { Solution }
import ./progress { Progress }

pub type Verdict =
  | accepted
  | faulty(at: Size, fault: Fault)
  | blank(at: Size)
  | no_habit(Side)
  // The draft is one story that fits, but the evidence allows others too.
  | not_alone

// Whether the draft has every price that survives, and only habits that are still possible.
pub spec fn keeps_to_evidence(progress: Progress, deal: Deal, draft: Draft) -> Bool {
  slip = progress.ledger.slips[deal].prices
  draft.prices.size == slip.size
    and (every at in 0..slip.size { slip[at] is none or draft.prices[at] == slip[at] })
    and (if draft.seller is some(habit) { progress.could_have(person_in(deal, :seller), habit) })
    and (if draft.buyer is some(habit) { progress.could_have(person_in(deal, :buyer), habit) })
}

pub fn judge(progress: Progress, deal: Deal, draft: Draft) -> Verdict {
  spec stories = progress.possible_stories(deal)
  claim (result == :accepted) == (stories.size == 1 and draft == Draft.of(stories[0]))

  // A lucky guess at a locked deal isn't accepted, and nor is anything that could be wrong.
  claim every solution: Solution {
    if result == :accepted and progress.ledger.allows(solution) {
      draft == Draft.of(solution.story(deal))
    }
  }

  // Each refusal gives a true reason.
  claim match result {
    :accepted => true
    :faulty(at, fault) => at < draft.prices.size and draft.fault_at(at) == fault
    :blank(at) => at < draft.prices.size and draft.prices[at] is none
    :no_habit(side) => draft.habit(side) is none
    :not_alone => draft.is_full()
      and every at in 0..draft.prices.size { draft.fault_at(at) is none }
  }

  claim if result == :not_alone and keeps_to_evidence(progress, deal, draft) {
    stories.size > 1 and any story in stories { draft.is_part_of(story) }
  }

  if progress.possible_stories(deal) is [story] and draft == Draft.of(story) { return :accepted }
  if draft.first_fault() is some((at, fault)) { return :faulty(at, fault) }
  if draft.prices.find(none) is some(at) { return :blank(at) }
  if draft.seller is none { return :no_habit(:seller) }
  if draft.buyer is none { return :no_habit(:buyer) }
  proof faultless_draft_could_be(progress, deal, draft)
  :not_alone
}

proof fn faultless_draft_could_be(progress: Progress, deal: Deal, draft: Draft) {
  require draft.is_full() and every at in 0..draft.prices.size { draft.fault_at(at) is none }
  claim if keeps_to_evidence(progress, deal, draft) {
    any story: Story { progress.could_be(deal, story) and draft.is_part_of(story) }
  }

  if keeps_to_evidence(progress, deal, draft)
      and (draft.seller, draft.buyer) is (some(seller), some(buyer))
      and (draft.prices[0], draft.prices[1]) is (some(ask), some(bid)) {
    story = Story { seller, buyer, ask, bid }
    faultless_draft_is_a_story(draft, story)
    prove progress.could_be(deal, story)
  }
}
