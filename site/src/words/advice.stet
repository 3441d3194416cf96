// What the page says about a deal as a whole, or a dossier.
import ../rules/cast { Deal, Person, person_in }
import ../rules/finding { Finding }
import ../rules/habit { Habit }
import ../rules/hint { Hint }
import ../rules/notes { SumsReport }
import ../rules/progress { Progress }
import ../rules/step { Step }
import ../rules/verdict { Verdict }
import ./working { describe_fault, offer_name }

// Some words, and the people whose dossiers they lead to.
pub data Advice { text: Text, leads: List<Person> = [] }

// What to do with this deal, for a player who has just turned to it.
pub fn advice_on(progress: Progress, deal: Deal, story_count: Size) -> Advice {
  if progress.settled_story(deal) is some(story) {
    return Advice { text: "Sold for {story.price()} coins." }
  }

  if story_count == 1 { return Advice { text: advice_on_open(progress, deal) } }
  leads = progress.in_doubt(deal)
  text = "Locked: {story_count} different stories fit these prices. Prove {whose(leads, "or")} habit to narrow them down."
  Advice { text, leads }
}

fn advice_on_open(progress: Progress, deal: Deal) -> Text {
  match progress.unproved_in(deal) {
    [_, _] => "Only one story fits these prices. Choose a habit for each of them, fill in what’s torn away, and shake on it."
    [person] => "Now that you know one side’s habit, only one story fits. Which habit gives {person.title}’s offers?"
    else => if progress.is_only_sums(deal) {
      "You know both habits, so the rest is arithmetic. Do it yourself, or hand it to the clerk."
    } else {
      "You know both habits, but an opening offer is lost. Work backward from the prices that are left."
    }
  }
}

// For example, "Ada’s or Otto’s".
fn whose(people: [Person], conjunction: Str) -> Text {
  people.map(person => "{person.title}’s").join(" {conjunction} ")
}

// Why a deal wasn't accepted.
pub fn refusal(progress: Progress, deal: Deal, verdict: Verdict) -> Advice? {
  leads: List<Person> = if verdict == :not_alone { progress.in_doubt(deal) } else { [] }
  text = match verdict {
    :accepted => return none
    :faulty(at, fault) => describe_fault(deal, at, fault)
    :blank(at) => "{offer_name(deal, at)} is still missing."
    :no_habit(side) => "The prices are all in. Now choose {person_in(deal, side).title}’s habit."
    :not_alone => "That story fits, but it isn’t the only one. Your notes will keep while you prove {whose(leads, "or")} habit."
  }

  Advice { text, leads }
}

// What settling a deal has just achieved.
pub fn congratulation(price: Int, proved: [Person], unlocked: Size) -> Text {
  var words = "Sold for {price} coins."
  if not proved.is_empty() {
    habits = if proved.size == 1 { "habit" } else { "habits" }
    words.add(" That proves {whose(proved, "and")} {habits}")
    words.add(
      if unlocked == 0 { "." } else { ", and unlocks {unlocked.with_noun("deal", "deals")}." }
    )
  }

  words
}

// The answer to Settle the sums. Only a tab that has missed a save finds none at all.
pub fn describe_sums(report: SumsReport) -> Text {
  (settled, left) = (report.settled.size, report.left.size)
  if settled == 0 and left == 0 { return "The clerk found no sums left to settle." }
  deals = if settled == 0 { "no deals" } else { settled.with_noun("deal", "deals") }
  first = report.left.first() else return "The clerk settled {deals}."
  name = "{person_in(first, :buyer).title} and {person_in(first, :seller).title}’s"
  which = if left == 1 { ": {name}" } else { ", starting with {name}" }
  "The clerk settled {deals}, and left {left} for you to check{which}."
}

// `next` is where to send the player if this deal is locked.
pub fn describe_hint(deal: Deal, hint: Hint, next: Step?) -> Advice {
  text = match hint {
    :not_habit(side, habit) => "{person_in(deal, side).title}’s habit isn’t “{habit.title}”."
    :price(at, price) => "{offer_name(deal, at)} was {price}."
    :habit(side, habit) => "{person_in(deal, side).title}’s habit is “{habit.title}”."
    :nothing_wrong => "It’s all correct. Shake on it!"
    :locked => return redirection(next else panic("an unfinished ledger always has a next step"))
  }

  Advice { text }
}

fn redirection(next: Step) -> Advice {
  match next {
    :deal(open) => Advice {
      text: "This deal can’t be proved yet. Try {person_in(open, :buyer).title} at {person_in(open, :seller).title}’s stall.",
    }
    :dossier(person) => Advice {
      text: "No deal can be proved yet, but only one habit fits all four of {person.title}’s slips.",
      leads: [person],
    }
  }
}

// For example, "2 of the 8 habits fit all four slips."
pub fn describe_fit(fitting: Size, listed: Size) -> Text {
  "{fitting} of the {listed} habits {if fitting == 1 { "fits" } else { "fit" }} all four slips."
}

// What to do in this dossier, for a player who has just turned to it.
pub fn advice_on_dossier(person: Person, proved: Habit?, fitting: Size) -> Text {
  if proved is some(habit) {
    return "{person.title}’s habit is proved: “{habit.title}”. {habit.rule}"
  }

  if fitting == 1 {
    "Cross off the habits that a slip rules out, pencil in the one that’s left, and prove it."
  } else {
    "You can cross habits off, but {person.title}’s can’t be proved until you know more about the others in these deals."
  }
}

// The answer to Prove it.
pub fn describe_finding(person: Person, finding: Finding) -> Text? {
  match finding {
    :proved(0) => "That proves {person.title}’s habit, but unlocks no deals."
    :proved(unlocked) =>
      "That proves {person.title}’s habit, and unlocks {unlocked.with_noun("deal", "deals")}."
    :not_alone => "That habit fits, but it isn’t the only one. It stays penciled in."
    :ruled_out(habit, deal) => "{person.title}’s slip with {person_in(deal, person.side.other()).title} rules out “{habit.title}”. It’s crossed off, and that counts as a hint."
    :nothing_penciled => "Pencil in a habit for {person.title} first."
    :proved_already => none
  }
}
