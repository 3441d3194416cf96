// The deal that the player is working on.
import icons { Icon }
import ../rules/cast { Deal, person_in }
import ../session { game }
import ../words/advice { advice_on, congratulation, refusal }
import ./counter { Counter }
import ./habit_picker { HabitPicker }
import ./playback { playback }
import ./scene { Scene }
import ./worksheet { Worksheet }

pub view DealPanel(game: game, deal: Deal) {
  // This answers the last thing that the player asked for, and lasts until they change something.
  var reply: Text? = none
  live advice = @reply else advice_on(game.progress, deal, game.story_counts[deal])
  live show = playback(game, deal)

  fn shake() {
    (unproved, open_before) = (game.progress.unproved_in(deal), game.open_deals)
    verdict = game.shake_on(deal)
    @reply = refusal(game.progress, deal, verdict)
    match verdict {
      :faulty(at, _) | :blank(at) => if game.is_torn(deal, at) { Window.focus("offer-{at}") }
      :no_habit(side) => Window.focus("pick-{side.name}")
      :unproved => {}
      :accepted => if game.progress.settled_story(deal) is some(story) {
        unlocked = game.open_deals.count(other => not open_before.has(other))
        @reply = congratulation(story.price(), unproved, unlocked)
        @show.play()
        Window.focus("onward")
      }
    }
  }

  fn rub_out() {
    game.rub_out(deal)
    @reply = none
  }

  (buyer, seller) = (person_in(deal, :buyer), person_in(deal, :seller))

  <section
    class="page panel"
    id="deal"
    tabindex="-1"
    aria-label="{buyer.title} at {seller.title}’s stall"
  >
    <Scene deal={deal} lines={@show.lines} phase={@show.phase}/>
    <Counter prices={game.draft(deal).prices} reached={@show.reached}/>
    <form on.submit={shake()}>
      <div class="pickers">
        <HabitPicker game={game} person={buyer} on.edit={@reply = none}/>
        <HabitPicker game={game} person={seller} on.edit={@reply = none}/>
      </div>
      <Worksheet
        game={game}
        deal={deal}
        reached={@show.reached}
        advice={@advice}
        on.edit={@reply = none}
      />
      <div class="buttons">
        if game.standing(deal) == :settled {
          <button type="button" on.click={@show.play()}><Icon name={icons.play}/>"Replay"</button>
          <Onward game={game}/>
        } else {
          <button
            type="button"
            disabled={game.draft(deal).prices == game.ledger.scraps[deal].prices}
            on.click={rub_out()}
          >
            <Icon name={icons.eraser}/>"Rub out"
          </button>
          <button class="primary"><Icon name={icons.handshake}/>"Shake on it"</button>
        }
      </div>
    </form>
  </section>
}

view Onward(game: game) {
  if game.next_deal is some(next) {
    <button type="button" class="primary" id="onward" on.click={game.choose(next)}>
      "Next deal"<Icon name={icons.arrow_right}/>
    </button>
  }
}
