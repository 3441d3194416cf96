// How to play.
import icons { Icon }
import widgets/dialog

pub view Help(on.close) {
  <dialog.Dialog class="parchment" aria-labelledby="help-title" on.close={on.close()}>
    <h2 id="help-title" tabindex="-1" autofocus>"How to play"</h2>
    <p>
      "Four buyers each haggled with four sellers, and the mice have been at the ledger. "
      "Work out everyone’s habit, and put back the missing prices."
    </p>
    <h3>"How a deal goes"</h3>
    <p>
      "The seller asks, the buyer bids, and then they take turns to give ground. Each gives up "
      "just what their habit says, so a buyer never lowers an offer. Offers are whole coins, "
      "from 1 to 99. "
      "The deal ends as soon as the offers meet or cross. The price is the standing offer, "
      "which is the one before the last."
    </p>
    <figure>
      <div class="example">
        <b class="seller">"41"</b><b class="buyer">"20"</b><b class="seller">"30"</b>
        <b class="buyer">"24"</b><b class="seller">"27"</b><b class="buyer">"28"</b>
      </div>
      <figcaption>
        "This seller gives half the gap, rounded up: 11 of 21, and then 3 of 6. "
        "The buyer gives four coins, and would go to 28. That crosses the standing offer, "
        "so the price is 27."
      </figcaption>
    </figure>
    <h3>"What you do"</h3>
    <ul>
      <li>
        <span class="mark open"><Icon name={icons.feather}/></span>
        <span>
          <b>"Open."</b>
          " Only one story fits this deal. Choose the habits, fill in the prices and shake on it. "
          "The number of offers is a clue too."
        </span>
      </li>
      <li>
        <span class="mark settled"><Icon name={icons.handshake}/></span>
        <span>
          <b>"Settled."</b>" Both habits are proved, and hold in those people’s other deals."
        </span>
      </li>
      <li>
        <span class="mark"><Icon name={icons.lock}/></span>
        <span>
          <b>"Locked."</b>
          " Several stories fit, until you prove one or both of the habits elsewhere. "
          "You can still pencil things in."
        </span>
      </li>
    </ul>
    <h3>"Dossiers"</h3>
    <p>
      "Pick a name to read that person’s four slips together. A habit fits if each of the four has "
      "a story with it, given the habits proved so far. Cross off the ones that don’t. "
      "Crosses are only your notes, and are never judged."
    </p>
    <p>
      "Pencil in a habit and press " <b>"Prove it"</b> ". If it alone fits, it’s proved, and may "
      "unlock deals. If others fit too, it has to wait. If it doesn’t fit, you’re told which slip "
      "rules it out, and that counts as a hint. "
      "A Magistrate’s ledger starts with every deal locked, so begin in a dossier."
    </p>
    <p>
      "Every ledger has exactly one solution. The clerk will do the sums for a proved habit, "
      "and that doesn’t count as a hint."
    </p>
    <p>
      "Press " <b>"Settle the sums"</b> " to have the clerk settle every deal that has both habits "
      "proved and both opening offers. That’s free too. "
      "If you’ve penciled a wrong price in one, the clerk leaves it for you to check. "
      "A deal that has lost an opening offer is still yours to work backward."
    </p>
    <footer><button class="primary" on.click={on.close()}>"To the market"</button></footer>
  </dialog.Dialog>
}
