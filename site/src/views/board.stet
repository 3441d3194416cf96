// The ledger itself, with a row for each buyer, a column for each seller and a slip for each deal.
import icons { Icon }
import ../session { game }
import ../rules/cast { Deal, Person, buyers, deal_between, sellers }
import ../rules/haggle { side_at }
import ../rules/survey { DealState }
import ./figure { Portrait }

pub view Board(game: game) {
  <table class="board" id="board" aria-label="The ledger">
    <thead>
      <tr>
        <td class="corner">
          if game.progress.is_finished() {
            <b class="stamp">"Restored"</b>
          } else {
            <span>"Sellers"</span><span>"Buyers"</span>
          }
        </td>
        for seller in sellers {
          <th scope="col" class="stall tint-{seller.name}">
            <Nameplate game={game} person={seller}/>
          </th>
        }
      </tr>
    </thead>
    <tbody>
      for buyer in buyers {
        <tr>
          <th scope="row"><Nameplate game={game} person={buyer}/></th>
          for seller in sellers {
            deal = deal_between(seller, buyer)
            <td>
              <SlipButton
                game={game}
                deal={deal}
                id="slip-{deal}"
                aria-label="{buyer.title} and {seller.title}, {game.state_of(deal).name}"
              />
            </td>
          }
        </tr>
      }
    </tbody>
  </table>
}

view Nameplate(game: game, person: Person) {
  is_proved = game.progress.proved_habit(person) is not none
  habit_in_words = match game.habit_of(person) {
    some(habit) => "{habit.title}, {if is_proved { "proved" } else { "penciled in" }}"
    none => "habit unknown"
  }

  <button
    class="plain nameplate"
    id="person-{person.name}"
    aria-label="{person.title}’s dossier, {habit_in_words}"
    aria-current={if game.current == :dossier(person) { "true" }}
    on.click={game.choose(:dossier(person))}
  >
    <Portrait person={person} mood={if is_proved { :glad } else { :calm }}/>
    <span>
      <b>{person.title}</b>
      <small class.wax-badge={is_proved}>
        match game.habit_of(person) {
          some(habit) => if is_proved { {habit.title} } else { "{habit.title}?" }
          none => "unknown"
        }
      </small>
    </span>
  </button>
}

// What's left of one deal, as a button that leads to it.
pub view SlipButton(game: game, deal: Deal, ...button) {
  state = game.state_of(deal)

  <button
    class="plain slip {state.name}"
    aria-current={if game.current == :deal(deal) { "true" }}
    on.click={game.choose(:deal(deal))}
    ...
  >
    <span class="offers">
      for at, price in game.draft(deal).prices key at {
        <span
          class="offer {side_at(at).name}"
          class.torn={price is none}
          class.restored={price is not none and game.is_torn(deal, at)}
          style.grid-column="{at + 1} / span 2"
        >
          if price is some(coins) { "{coins}" }
        </span>
      }
    </span>
    <span class="mark"><Icon name={mark_for(state)}/></span>
  </button>
}

table mark_for(state: DealState) -> icons.Drawing {
  :locked  => icons.lock
  :open    => icons.feather
  :settled => icons.handshake
}
