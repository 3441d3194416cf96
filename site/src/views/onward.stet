// The way on from a settled deal or a proved dossier.
import icons { Icon }
import ../session { game }

pub view Onward(game: game, on.finish) {
  if game.next_step is not none {
    <button type="button" class="primary" id="onward" on.click={go_onward(game)}>
      "Next deal"<Icon name={icons.arrow_right}/>
    </button>
  } else {
    <button type="button" class="primary" id="onward" on.click={on.finish()}>
      <Icon name={icons.book_check}/>"Close the books"
    </button>
  }
}

// Turns to the next deal or dossier. A finished ledger has none, so the focus goes to Close the
// books, which ends whichever one is showing.
pub fn go_onward(game: game) {
  if game.next_step is some(next) { game.choose(next) } else { Window.focus("onward") }
}
