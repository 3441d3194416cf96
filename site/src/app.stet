view Page() {
  <main class="flow narrow">
    <h1>"The Hagglers’ Ledger"</h1>
  </main>
}
