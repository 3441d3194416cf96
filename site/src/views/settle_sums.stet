// The button that has the clerk settle every deal that's only sums.
import icons { Icon }
import widgets/toasts
import ../session { game }
import ../words/advice { describe_sums }
import ./onward { go_onward }

// A toast can't be given a class or an id, so settle_sums.css knows the clerk's report by its kind.
// No other toast may have this one.
const report_kind = toasts.Kind.success

pub view SettleSums(game: game) {
  fn settle() {
    toasts.show(describe_sums(game.settle_sums()), kind: report_kind)
    go_onward(game)
  }

  <div class="sums">
    <button type="button" disabled={not game.has_sums} on.click={settle()}>
      <Icon name={icons.calculator}/>"Settle the sums"
    </button>
  </div>
}
