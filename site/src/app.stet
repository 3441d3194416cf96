// The Hagglers' Ledger is a puzzle about restoring sixteen deals from the habits behind them.
import site
import widgets/dialog
import widgets/toasts
import widgets/tooltips
import ./focus
import ./rules/level { Edition }
import ./session
import ./shelf
import ./views/board { Board }
import ./views/deal_panel { DealPanel }
import ./views/dossier { Dossier }
import ./views/finale { Finale }
import ./views/habit_cards { HabitCards }
import ./views/lost_save { LostSave }
import ./views/masthead { Masthead }
import ./views/settle_sums { SettleSums }

const config = site.Config { base: "./" }

// Another ledger replaces the whole page. A file's task runs before that's drawn.
task keep_focus {
  restart on shelf.edition

  focus.keep()
}

view Page() {
  <div class="light desk">
    <OpenLedger edition={shelf.edition} key={shelf.edition}/>
    <dialog.ConfirmDialog/>
    <toasts.ToastList/>
    <tooltips.Tooltips/>
  </div>
}

view OpenLedger(edition: Edition) {
  live game = session.game(edition)
  var shows_finale = false

  // Another tab may start over while the finale is open.
  task close_finale {
    run while not @game.progress.is_finished()

    @shows_finale = false
  }

  <Masthead game={@game} edition={edition}/>
  <main class="spread">
    <section class="page ledger">
      if @game.has_lost_save { <LostSave game={@game}/> }
      <p class="intro">
        "Each slip is one deal, with the " <b class="sellers">"seller’s offers"</b> " above the "
        <b class="buyers">"buyer’s"</b>
        ". Work out how everyone haggles, and restore what’s torn away. "
        "A name opens that person’s dossier."
      </p>
      <Board game={@game}/>
      <SettleSums game={@game}/>
    </section>
    match @game.current {
      :deal(deal) => <DealPanel
        game={@game}
        deal={deal}
        key={(deal, @game.resets)}
        on.finish={@shows_finale = true}
      />
      :dossier(person) => <Dossier
        game={@game}
        person={person}
        key={(person, @game.resets)}
        on.finish={@shows_finale = true}
      />
    }
    <section class="page habits" aria-labelledby="habits-title">
      <header>
        <h2 id="habits-title">"The habits"</h2>
        <p>"Everyone keeps to one, and two people may share. The gap is the ask minus the bid."</p>
      </header>
      <HabitCards game={@game}/>
    </section>
  </main>
  if @shows_finale and @game.progress.is_finished() {
    <Finale game={@game} edition={edition} on.close={@shows_finale = false}/>
  }
}
