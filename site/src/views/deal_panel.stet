// The deal that the player is working on.
import icons { Icon }
import ../rules/cast { Deal, person_in }
import ../rules/draft { Draft }
import ../rules/step { Step }
import ../session { game }
import ../words/advice { Advice, advice_on, congratulation, describe_hint, refusal }
import ./counter { Counter }
import ./habit_picker { HabitPicker }
import ./onward { Onward }
import ./playback { playback }
import ./reply { reply }
import ./scene { Scene }
import ./worksheet { Worksheet }

// All that an answer about a deal depends on.
data Situation { draft: Draft, open_deals: List<Deal>, story_count: Size, next: Step? }

pub view DealPanel(game: game, deal: Deal, on.finish) {
  live answer = reply<Advice, Situation>(() => Situation {
    draft: game.draft(deal),
    open_deals: game.open_deals,
    story_count: game.story_counts[deal],
    next: game.next_step,
  })

  live advice = advice_on(game.progress, deal, game.story_counts[deal])
  live show = playback(game, deal)

  fn shake() {
    (unproved, open_before) = (game.progress.unproved_in(deal), game.open_deals)
    verdict = game.shake_on(deal)
    @answer.say(refusal(game.progress, deal, verdict))
    match verdict {
      :faulty(at, _) | :blank(at) => if game.is_torn(deal, at) { Window.focus("offer-{at}") }
      :no_habit(side) => Window.focus("pick-{side.name}")
      :not_alone => {}
      :accepted => if game.progress.settled_story(deal) is some(story) {
        unlocked = game.open_deals.count(other => not open_before.has(other))
        @answer.say(Advice { text: congratulation(story.price(), unproved, unlocked) })

        // Moving the focus scrolls too, so that's done before the bubbles are brought into sight.
        Window.focus("onward")
        @show.play()
      }
    }
  }

  (buyer, seller) = (person_in(deal, :buyer), person_in(deal, :seller))

  <section
    class="page panel"
    id="deal"
    tabindex="-1"
    aria-label="{buyer.title} at {seller.title}’s stall"
    on.focusin={game.stay()}
  >
    <Scene deal={deal} lines={@show.lines} phase={@show.phase}/>
    <Counter prices={game.draft(deal).prices} reached={@show.reached}/>
    <form on.submit={shake()}>
      <div class="pickers">
        <HabitPicker game={game} person={buyer} on.edit={@answer.forget()}/>
        <HabitPicker game={game} person={seller} on.edit={@answer.forget()}/>
      </div>
      <Worksheet
        game={game}
        deal={deal}
        reached={@show.reached}
        reply={@answer.current}
        advice={@advice}
        on.edit={@answer.forget()}
      />
      <div class="buttons">
        if game.state_of(deal) == :settled {
          <button type="button" on.click={@show.play()}><Icon name={icons.play}/>"Replay"</button>
          <Onward game={game} on.finish={on.finish()}/>
        } else {
          <Tools
            game={game}
            deal={deal}
            on.use={if game.state_of(deal) != :settled { @answer.say(value) }}
          />
          <button class="primary" id="shake"><Icon name={icons.handshake}/>"Shake on it"</button>
        }
      </div>
    </form>
  </section>
}

// Each of these sends what it has to say, if anything.
view Tools(game: game, deal: Deal, on.use: Advice?) {
  draft = game.draft(deal)

  <button
    type="button"
    aria-label="Rub out"
    data-tip="Rub out this deal’s prices"
    disabled={draft.prices == game.ledger.slips[deal].prices}
    on.click={
      game.rub_out(deal)
      on.use(none)
      if game.draft(deal).prices.find(none) is some(at) { Window.focus("offer-{at}") }
    }
  >
    <Icon name={icons.eraser}/>
  </button>
  <button
    type="button"
    on.click={on.use(describe_hint(deal, game.take_hint(deal), game.next_step))}
  >
    <Icon name={icons.lightbulb}/>"Hint"
  </button>
  <button
    type="button"
    data-tip="Have the clerk fill in whatever follows from proved habits"
    disabled={game.clerks_draft(deal) == draft}
    on.click={
      game.ask_clerk(deal)
      on.use(none)
      Window.focus("shake")
    }
  >
    <Icon name={icons.calculator}/>"Clerk"
  </button>
}
