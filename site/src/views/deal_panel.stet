// The deal that the player is working on.
import ../rules/cast { Deal, person_in }
import ../session { game }
import ./habit_picker { HabitPicker }
import ./worksheet { Worksheet }

pub view DealPanel(game: game, deal: Deal) {
  (buyer, seller) = (person_in(deal, :buyer), person_in(deal, :seller))

  <section class="page panel" id="deal" aria-label="{buyer.title} at {seller.title}’s stall">
    <div class="work">
      <div class="pickers">
        <HabitPicker game={game} person={buyer}/>
        <HabitPicker game={game} person={seller}/>
      </div>
      <Worksheet game={game} deal={deal}/>
    </div>
  </section>
}
