// The title, the choice of ledger and the score.
import icons { Icon }
import widgets/dialog
import ../rules/cast { deal_count, person_count }
import ../rules/level { Edition, LedgerNumber, Level }
import ../session { game }
import ../shelf
import ./help { Help }

pub view Masthead(game: game, edition: Edition) {
  var shows_help = false

  action ask_to_start_over() {
    skip if running

    detail = "Every price, habit, cross and proof in this ledger will be rubbed out."
    if await dialog.confirm(
      "Start this ledger over?",
      detail: detail,
      accept: "Rub it all out",
      is_destructive: true,
    ) {
      game.start_over()
    }
  }

  <header>
    <h1>"The Hagglers’ Ledger"</h1>
    <nav aria-label="Ledgers">
      <div class="levels">
        for level in Level.all {
          <a
            id="level-{level.name}"
            href={shelf.address_of(
              if level == edition.level { edition } else { shelf.latest_at(level) }
            )}
            aria-current={if level == edition.level { "page" }}
          >
            {level.title}
          </a>
        }
      </div>
      <div class="numbers">
        <TurnTo edition={edition} step={-1} label="Previous ledger" icon={icons.chevron_left}/>
        <span id="number">"No. {edition.number}"</span>
        <TurnTo edition={edition} step={1} label="Next ledger" icon={icons.chevron_right}/>
      </div>
    </nav>
    <p class="score">
      <span><b>"{game.progress.proved_count()}/{person_count}"</b>" habits"</span>
      <span><b>"{game.progress.settled_count()}/{deal_count}"</b>" deals"</span>
    </p>
    <div class="actions">
      <button
        aria-label="Start over"
        data-tip="Start over"
        disabled={game.is_untouched}
        on.click={ask_to_start_over()}
      >
        <Icon name={icons.rotate_ccw}/>
      </button>
      <button aria-label="How to play" on.click={@shows_help = true}>
        <Icon name={icons.circle_help}/><span>"How to play"</span>
      </button>
    </div>
  </header>
  if @shows_help { <Help on.close={@shows_help = false}/> }
}

view TurnTo(edition: Edition, step: Int, label: Str, icon: icons.Drawing) {
  if LedgerNumber.of(edition.number + step) is some(number) {
    <a
      id={if step < 0 { "previous" } else { "next" }}
      href={shelf.address_of(Edition { ..edition, number })}
      aria-label={label}
      data-tip={label}
    >
      <Icon name={icon}/>
    </a>
  } else {
    <span class="dead-end"><Icon name={icon}/></span>
  }
}
