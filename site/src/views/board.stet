// The ledger itself, with a row for each buyer, a column for each seller and a slip for each deal.
import icons { Icon }
import ../session { game }
import ../rules/cast { Deal, Person, buyers, deal_between, person_in, sellers }
import ../rules/haggle { side_at }
import ../rules/survey { Standing }
import ./figure { Portrait }

pub view Board(game: game) {
  <table class="board" id="board" aria-label="The ledger">
    <thead>
      <tr>
        <td class="corner">
          if game.progress.is_finished() {
            <b class="stamp">"Restored"</b>
          } else {
            <span>"Sellers"</span><span>"Buyers"</span>
          }
        </td>
        for seller in sellers {
          <th scope="col" class="stall tint-{seller.name}">
            <Nameplate game={game} person={seller}/>
          </th>
        }
      </tr>
    </thead>
    <tbody>
      for buyer in buyers {
        <tr>
          <th scope="row"><Nameplate game={game} person={buyer}/></th>
          for seller in sellers {
            <td><Slip game={game} deal={deal_between(seller, buyer)}/></td>
          }
        </tr>
      }
    </tbody>
  </table>
}

view Nameplate(game: game, person: Person) {
  is_proved = game.progress.proved_habit(person) is not none

  <div class="nameplate" class.proved={is_proved} id="person-{person.name}">
    <Portrait person={person} mood={if is_proved { :glad } else { :calm }}/>
    <div>
      <b>{person.title}</b>
      <small>
        match game.habit_of(person) {
          some(habit) => if is_proved { {habit.title} } else { "{habit.title}?" }
          none => "unknown"
        }
      </small>
    </div>
  </div>
}

view Slip(game: game, deal: Deal) {
  standing = game.standing(deal)
  (buyer, seller) = (person_in(deal, :buyer), person_in(deal, :seller))

  <button
    class="plain slip {standing.name}"
    id="slip-{deal}"
    aria-label="{buyer.title} and {seller.title}, {standing.name}"
    aria-current={if deal == game.current { "true" }}
    on.click={game.choose(deal)}
  >
    <span class="offers">
      for at, price in game.draft(deal).prices key at {
        <span
          class="offer {side_at(at).name}"
          class.torn={price is none}
          class.restored={price is not none and game.is_torn(deal, at)}
          style.grid-column="{at + 1} / span 2"
        >
          if price is some(coins) { "{coins}" }
        </span>
      }
    </span>
    <span class="mark"><Icon name={mark_for(standing)}/></span>
  </button>
}

table mark_for(standing: Standing) -> icons.Drawing {
  :locked  => icons.lock
  :open    => icons.feather
  :settled => icons.handshake
}
