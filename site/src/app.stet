import widgets/tooltips
import ./session
import ./views/board { Board }
import ./views/deal_panel { DealPanel }
import ./views/habit_cards { HabitCards }

view Page() {
  live game = session.game(:apprentice, 1)

  <div class="light desk">
    <header class="masthead"><h1>"The Hagglers’ Ledger"</h1></header>
    <main class="spread">
      <section class="page ledger"><Board game={@game}/></section>
      <DealPanel game={@game} deal={@game.current} key={@game.current}/>
      <section class="page habits" aria-labelledby="habits-title">
        <header>
          <h2 id="habits-title">"The habits"</h2>
          <p>
            "Everyone keeps to one, and two people may share. The gap is the ask minus the bid."
          </p>
        </header>
        <HabitCards game={@game}/>
      </section>
    </main>
    <tooltips.Tooltips/>
  </div>
}
