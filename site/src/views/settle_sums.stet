// The button that has the clerk settle every deal that's only sums.
import icons { Icon }
import widgets/toasts
import ../session { game }
import ../words/advice { describe_sums }
import ./onward { go_onward }

pub view SettleSums(game: game) {
  fn settle() {
    toasts.show(describe_sums(game.settle_sums()), kind: :success)
    go_onward(game)
  }

  <div class="sums">
    <button type="button" disabled={not game.has_sums} on.click={settle()}>
      <Icon name={icons.calculator}/>"Settle the sums"
    </button>
  </div>
}
