// Tells the player that a ledger's save couldn't be read.
import icons { Icon }
import ../session { game }

// It's in the page and isn't a toast, which would cover the deal's buttons for as long as it stays.
pub view LostSave(game: game) {
  var is_dismissed = false

  if @is_dismissed { return }

  <div class="alert warning">
    <p role="alert">"Your saved work on this ledger couldn’t be read, so it’s starting blank."</p>
    <button
      class="ghost icon small"
      aria-label="Dismiss"
      on.click={
        @is_dismissed = true
        match game.current {
          :deal(deal) => Window.focus("slip-{deal}")
          :dossier(person) => Window.focus("person-{person.name}")
        }
      }
    >
      <Icon name={icons.x}/>
    </button>
  </div>
}
