// The closing of the books, once every deal is settled.
import icons { Icon }
import widgets/dialog
import widgets/toasts
import ../rules/accounts { Account, accounts, takings }
import ../rules/level { Edition, LedgerNumber }
import ../session { game }
import ../shelf
import ./figure { Portrait }

pub view Finale(game: game, edition: Edition, on.close) {
  action copy_link() {
    skip if running

    is_copied = await Clipboard.write(Window.address())
    toasts.show(
      if is_copied { "The link is copied." } else { "This browser wouldn’t copy the link." }
    )
  }

  ranking = accounts(game.progress)
  most = ranking.map(account => account.given_up).max() else 0
  help = if game.hints == 0 {
    "without a hint"
  } else {
    "with {game.hints.with_noun("hint", "hints")}"
  }

  <dialog.Dialog class="parchment finale" aria-labelledby="finale-title" on.close={on.close()}>
    <h2 id="finale-title" tabindex="-1" autofocus>"The books balance!"</h2>
    <p class="summary">
      "You restored {edition.level.title} No. {edition.number} {help}. "
      "In all, {takings(game.progress)} coins changed hands."
    </p>
    <h3>"Who drove the hardest bargain?" <small>"Coins given up in four deals"</small></h3>
    <ol class="ranking">
      for account in ranking {
        <RankingRow game={game} account={account} most={most}/>
      }
    </ol>
    <footer>
      <button on.click={on.close()}>"Back to the ledger"</button>
      <button on.click={copy_link()}><Icon name={icons.link}/>"Copy link"</button>
      if LedgerNumber.of(edition.number + 1) is some(number) {
        <a class="button primary" href={shelf.address_of(Edition { ..edition, number })}>
          "Open No. {number}"<Icon name={icons.arrow_right}/>
        </a>
      }
    </footer>
  </dialog.Dialog>
}

view RankingRow(game: game, account: Account, most: Int) {
  <li class="tint-{account.person.name}">
    <Portrait person={account.person} mood={:glad}/>
    <span class="name">
      <b>{account.person.title}</b>
      if game.habit_of(account.person) is some(habit) { <small>{habit.title}</small> }
    </span>
    <span class="bar" style.width="{account.given_up * 100 / max(most, 1)}%"></span>
    <b class="coins">"{account.given_up}"</b>
  </li>
}
