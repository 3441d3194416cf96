// One deal's offers, from top to bottom, with a field for each one that's torn away.
import icons { Icon }
import ../rules/cast { Deal, Person }
import ../rules/draft { Draft }
import ../rules/habit { Price }
import ../rules/haggle { side_at }
import ../session { game }
import ../words/advice { Advice }
import ../words/working { describe_fault, offer_name, working }

// Beneath the offers is the `reply` to what the player last asked for, or else the first fault, or
// else `advice`. While the deal is playing out, `reached` is the offer that's being spoken.
pub view Worksheet(
  game: game,
  deal: Deal,
  reached: Size?,
  reply: Advice?,
  advice: Advice,
  on.edit,
) {
  var focused: Size? = none

  // This is what has been typed in the focused field, which may not be a price yet.
  var typed = ""
  live draft = game.draft(deal)
  live checked = without_half_typed(@draft, @focused)

  // Anything but digits is turned down, and the field keeps what it had.
  fn write(at: Size, text: Str) {
    if not text.trim().bytes.all(byte => byte.is_digit()) { return }
    @typed = text.trim()
    game.write_price(deal, at, price_in(@typed))
  }

  <ol class="ladder">
    for at, price in @draft.prices key at {
      is_torn = game.is_torn(deal, at)
      <li
        class="rung {side_at(at).name}"
        class.faulty={@checked.fault_at(at) is not none}
        class.spoken={reached == at}
        class.unspoken={reached is some(last) and at > last}
        style.grid-row="{at + 1} / span 2"
      >
        if is_torn and game.state_of(deal) != :settled {
          <input
            class="price"
            id="offer-{at}"
            inputmode="numeric"
            autocomplete="off"
            maxlength="2"
            placeholder="?"
            aria-label={offer_name(deal, at)}
            aria-invalid={@checked.fault_at(at) is not none}
            value={
              if @focused == at and price_in(@typed) == price { @typed } else { price_text(price) }
            }
            on.input={
              write(at, value)
              on.edit()
            }
            on.focus={
              @focused = at
              @typed = ""
            }
            on.blur={@focused = none}
          />
        } else {
          <b class="price" class.restored={is_torn}>{price_text(price)}</b>
        }
        <Annotation draft={@checked} at={at}/>
        <Gap coins={@checked.gap_after(at)}/>
      </li>
    }
  </ol>
  <p class="advice" role="status">
    if reply is some(answer) {
      <span class="reply">{answer.text}</span>
      <Leads game={game} people={answer.leads}/>
    } else if @checked.first_fault() is some((at, fault)) {
      <span class="fault">{describe_fault(deal, at, fault)}</span>
    } else {
      <span>{advice.text}</span>
      <Leads game={game} people={advice.leads}/>
    }
  </p>
}

view Leads(game: game, people: [Person]) {
  for person in people {
    " "
    <button type="button" class="link" on.click={game.choose(:dossier(person))}>
      "Open {person.title}’s dossier"
    </button>
  }
}

// Someone who has typed the 4 of 40 hasn't made a mistake yet.
fn without_half_typed(draft: Draft, focused: Size?) -> Draft {
  var checked = draft
  if focused is some(at) and draft.prices[at] is some(price) and price < 10 {
    checked.prices[at] = none
  }

  checked
}

fn price_text(price: Price?) -> Text {
  if price is some(coins) { "{coins}" } else { "" }
}

// A lone 0, as on the way from 40 to 30, counts as a blank.
fn price_in(digits: Str) -> Price? { Price.of(try digits.parse_digits(10)) }

view Annotation(draft: Draft, at: Size) {
  <span class="annotation">
    if at < 2 {
      <span class="step">
        if at == 0 { "opening ask" } else { "opening bid" }
      </span>
    } else if draft.concession_at(at) is some(coins) {
      <span class="step">
        if coins > 0 {
          "gives up {coins}"
        } else if coins == 0 {
          "stands still"
        } else {
          "takes back {-coins}"
        }
        if draft.fault_at(at) is not none { <Icon name={icons.x}/> }
      </span>
      if confirmed_working(draft, at) is some(text) {
        <small><Icon name={icons.check}/>{text}</small>
      }
    } else if at == draft.prices.size - 1 {
      <small>"this one ends the deal"</small>
    }
  </span>
}

// The working behind an offer that's written in, if it's just what the chosen habit gives.
fn confirmed_working(draft: Draft, at: Size) -> Text? {
  if draft.fault_at(at) is not none { return none }
  habit = try draft.habit(side_at(at))
  working(habit, try draft.turn_for(habit, at))
}

view Gap(coins: Int?) {
  gap = coins else return

  <span class="gap" class.closed={gap <= 0}>
    if gap > 0 { <small>"gap "</small>"{gap}" } else if gap == 0 { "meet" } else { "cross" }
  </span>
}
