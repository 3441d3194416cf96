// One person's four slips, to be read together.
import ../rules/cast { Deal, Person, deals_of, person_in }
import ../session { game }
import ../words/advice { describe_fit }
import ./board { Slip }
import ./figure { Portrait }
import ./habit_cards { HabitIcon }

pub view Dossier(game: game, person: Person) {
  live proved = game.progress.proved_habit(person)
  live fitting_count = game.progress.fitting_habits(person).size

  <section
    class="page panel dossier {person.side.name}"
    id="dossier"
    tabindex="-1"
    aria-labelledby="dossier-title"
    on.focusin={game.stay()}
  >
    <header>
      <Portrait person={person} mood={if @proved is none { :calm } else { :glad }}/>
      <div>
        <h2 id="dossier-title">"{person.title}’s dossier"</h2>
        <p>
          if person.side == :seller {
            "{person.title} sells, and makes the upper offers."
          } else {
            "{person.title} buys, and makes the lower offers."
          }
        </p>
      </div>
    </header>
    <ul class="exhibits">
      for deal in deals_of(person) {
        <Exhibit game={game} deal={deal} partner={person_in(deal, person.side.other())}/>
      }
    </ul>
    <h3 id="fit">{describe_fit(@fitting_count, game.ledger.habits.size)}</h3>
    <ul class="suspects">
      for habit in game.ledger.habits {
        <li class.proved={@proved == habit}>
          <span class="habit">
            <HabitIcon habit={habit}/><b>{habit.title}</b>
            if @proved == habit { <i>"proved"</i> }
          </span>
        </li>
      }
    </ul>
  </section>
}

// One of the slips, under the name of the other person in it.
view Exhibit(game: game, deal: Deal, partner: Person) {
  prices = game.draft(deal).prices.map(price => price.map(coins => "{coins}") else "blank")

  <li>
    <p>
      "With " <b>{partner.title}</b>
      if game.progress.proved_habit(partner) is some(habit) { " " <small>{habit.title}</small> }
    </p>
    <Slip
      game={game}
      deal={deal}
      id="exhibit-{deal}"
      aria-label="With {partner.title}, {game.standing(deal).name}: {prices.join(", ")}"
    />
  </li>
}
