import ./session
import ./views/board { Board }

view Page() {
  live game = session.game(:apprentice, 1)

  <div class="light desk">
    <header class="masthead"><h1>"The Hagglers’ Ledger"</h1></header>
    <main class="spread">
      <section class="page ledger"><Board game={@game}/></section>
    </main>
  </div>
}
