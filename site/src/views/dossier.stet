// One person's four slips, to be read together, where their habit can be proved without a deal.
import icons { Icon }
import ../rules/cast { Deal, Person, deals_of, person_in }
import ../rules/habit { Habit }
import ../session { game }
import ../words/advice { advice_on_dossier, describe_finding, describe_fit }
import ./board { SlipButton }
import ./figure { Portrait }
import ./habit_cards { HabitIcon }
import ./onward { Onward }
import ./reply { reply }

// All that the answer to Prove it depends on.
data Situation { habit: Habit?, proved: Habit?, crossed: List<Habit>, fitting_count: Size }

pub view Dossier(game: game, person: Person, on.finish) {
  live proved = game.progress.proved_habit(person)
  live fitting_count = game.progress.fitting_habits(person).size
  live answer = reply<Text, Situation>(() => Situation {
    habit: game.habit_of(person),
    proved: @proved,
    crossed: game.ledger.habits.filter(habit => game.is_crossed(person, habit)),
    fitting_count: @fitting_count,
  })

  fn try_proof() {
    @answer.say(describe_finding(person, game.try_proof(person)))
    if @proved is not none { Window.focus("onward") }
  }

  <section
    class="page panel dossier {person.side.name}"
    id="dossier"
    tabindex="-1"
    aria-labelledby="dossier-title"
    on.focusin={game.stay()}
  >
    <header>
      <Portrait person={person} mood={if @proved is none { :calm } else { :glad }}/>
      <div>
        <h2 id="dossier-title">"{person.title}’s dossier"</h2>
        <p>
          if person.side == :seller {
            "{person.title} sells, and makes the upper offers."
          } else {
            "{person.title} buys, and makes the lower offers."
          }
        </p>
      </div>
    </header>
    <ul class="exhibits">
      for deal in deals_of(person) {
        <Exhibit game={game} deal={deal} partner={person_in(deal, person.side.other())}/>
      }
    </ul>
    <h3 id="fit">{describe_fit(@fitting_count, game.ledger.habits.size)}</h3>
    <ul class="suspects">
      for habit in game.ledger.habits {
        if @proved is none {
          <Suspect game={game} person={person} habit={habit} on.edit={@answer.forget()}/>
        } else {
          <li class={if @proved == habit { "proved" } else { "cleared" }}>
            <span class="habit">
              <HabitIcon habit={habit}/><b>{habit.title}</b>
              if @proved == habit { <span class="sr-only">", proved"</span> }
            </span>
          </li>
        }
      }
    </ul>
    <p class="advice" role="status">
      if @answer.current is some(text) {
        <span class="reply">{text}</span>
      } else {
        <span>{advice_on_dossier(person, @proved, @fitting_count)}</span>
      }
    </p>
    <div class="buttons">
      if @proved is none {
        <button type="button" class="primary" on.click={try_proof()}>
          <Icon name={icons.stamp}/>"Prove it"
        </button>
      } else {
        <Onward game={game} on.finish={on.finish()}/>
      }
    </div>
  </section>
}

// A habit to pencil in or cross off. A second press of either button undoes the first.
view Suspect(game: game, person: Person, habit: Habit, on.edit) {
  is_penciled = game.habit_of(person) == habit
  is_crossed = game.is_crossed(person, habit)

  <li class.penciled={is_penciled} class.crossed={is_crossed}>
    <button
      type="button"
      class="plain habit"
      aria-label="Pencil in {habit.title}{if is_crossed { ", crossed off" } else { "" }}"
      aria-pressed={is_penciled}
      on.click={
        game.write_habit(person, if is_penciled { none } else { habit })
        on.edit()
      }
    >
      <HabitIcon habit={habit}/><b>{habit.title}</b>
    </button>
    <button
      type="button"
      class="plain cross"
      aria-label="{if is_crossed { "Restore" } else { "Cross off" }} {habit.title}"
      on.click={
        if is_crossed { game.restore(person, habit) } else { game.cross_off(person, habit) }
        on.edit()
      }
    >
      <Icon name={if is_crossed { icons.undo_2 } else { icons.x }}/>
    </button>
  </li>
}

// One of the slips, under the name of the other person in it.
view Exhibit(game: game, deal: Deal, partner: Person) {
  prices = game.draft(deal).prices.map(price => price.map(coins => "{coins}") else "blank")

  <li>
    <p>
      "With " <b>{partner.title}</b>
      if game.progress.proved_habit(partner) is some(habit) {
        " " <small class="wax-badge">{habit.title}</small>
      }
    </p>
    <SlipButton
      game={game}
      deal={deal}
      id="exhibit-{deal}"
      aria-label="With {partner.title}, {game.state_of(deal).name}: {prices.join(", ")}"
    />
  </li>
}
