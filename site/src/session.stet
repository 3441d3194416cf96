// The state of the ledger that's being played.
import router
import storage
import ./focus
import ./rules/cast { Deal, Person }
import ./rules/draft { Draft }
import ./rules/finding { Finding }
import ./rules/habit { Habit, Price }
import ./rules/hint { Hint }
import ./rules/ledger { Ledger }
import ./rules/level { Edition }
import ./rules/notes { Notes, SumsReport }
import ./rules/setter { set_puzzle }
import ./rules/step { Step, progress_after }
import ./rules/survey { DealState, Survey }
import ./rules/verdict { Verdict }

// The edition is read once, so the view that holds a game needs it as a key.
pub helper game(edition: Edition) {
  live saved = storage.slot(
    "ledger-{edition.level.name}-{edition.number}",
    Notes(),
    on.outside_change: focus.keep(),
  )

  live notes = @saved.value

  // This goes up whenever the player starts over, so that views can start over too.
  pub var resets = 0
  var chosen: Step? = none

  // The setter's solution is dropped here, so the page can judge only by what it shows.
  pub live ledger = set_puzzle(edition.level, edition.number).ledger

  live steps = @notes.steps()
  pub live progress = progress_after(@ledger, @steps)

  live survey = Survey.of(@progress)
  pub live story_counts = @survey.story_counts
  pub live open_deals = @survey.open_deals
  pub live next_step = @survey.next_step
  pub live has_sums = not @progress.only_sums().is_empty()

  pub live hints = @notes.hints
  pub live is_untouched = @notes == Notes()

  // The deal or dossier that's showing.
  pub live current: Step = @chosen else (@next_step else :deal(0))

  // This lasts until the player writes. Writing replaces the unreadable text, unless that fails.
  pub live has_lost_save = @saved.is_unreadable and not @saved.has_failed

  // Notes that couldn't be saved last only as long as this game does.
  task guard_unsaved_notes {
    run while @saved.has_failed

    await router.ask_before_leaving(
      "Your latest work on this ledger couldn’t be saved. Leave it anyway?"
    )
  }

  pub fn state_of(deal: Deal) -> DealState { @survey.states[deal] }

  pub fn draft(deal: Deal) -> Draft { @notes.draft(@progress, deal) }

  pub fn habit_of(person: Person) -> Habit? { @notes.habit_of(@progress, person) }

  pub fn is_crossed(person: Person, habit: Habit) -> Bool { @notes.crosses.has((person, habit)) }

  pub fn is_torn(deal: Deal, at: Size) -> Bool { @ledger.slips[deal].prices[at] is none }

  fn panel_id() -> Text {
    if @current is :deal(_) { "deal" } else { "dossier" }
  }

  pub fn choose(step: Step) {
    @chosen = step
    Window.focus(panel_id())
    Window.scroll_into_view(panel_id())
  }

  // Once the focus is in a deal or a dossier, another tab's save can't swap it for a new next one.
  pub fn stay() { @chosen = @chosen else @next_step }

  // A player who has begun on a deal stays there, whatever becomes the next one.
  fn change_notes<R: Owned>(make_change: pure fn(edit Notes) -> R) -> R {
    @chosen = @current
    @saved.change(make_change)
  }

  // A change is made again if another tab saves meanwhile, so it isn't allowed to read a live
  // value. The ledger is read beforehand, and handed to it.
  fn make_move<R: Owned>(move: pure fn(edit Notes, Ledger) -> R) -> R {
    played = @ledger
    change_notes(it => move(edit it, played))
  }

  pub fn write_price(deal: Deal, at: Size, price: Price?) {
    change_notes(it => it.write_price(deal, at, price))
  }

  pub fn write_habit(person: Person, habit: Habit?) {
    change_notes(it => it.write_habit(person, habit))
  }

  pub fn cross_off(person: Person, habit: Habit) { change_notes(it => it.cross_off(person, habit)) }

  pub fn restore(person: Person, habit: Habit) { change_notes(it => it.restore(person, habit)) }

  pub fn rub_out(deal: Deal) { change_notes(it => it.rub_out(deal)) }

  pub fn clerks_draft(deal: Deal) -> Draft { @notes.clerks_draft(@progress, deal) }

  pub fn ask_clerk(deal: Deal) { make_move((it, played) => it.ask_clerk(played, deal)) }

  pub fn take_hint(deal: Deal) -> Hint { make_move((it, played) => it.take_hint(played, deal)) }

  pub fn shake_on(deal: Deal) -> Verdict { make_move((it, played) => it.shake_on(played, deal)) }

  pub fn settle_sums() -> SumsReport { make_move((it, played) => it.settle_sums(played)) }

  pub fn try_proof(person: Person) -> Finding {
    make_move((it, played) => it.try_proof(played, person))
  }

  pub fn start_over() {
    @saved.set(Notes())
    @chosen = none
    @resets += 1
    Window.focus(panel_id())
  }
}
