// Plays out a settled deal, one line at a time.
import ../rules/cast { Deal }
import ../session { game }
import ../words/speech { Line, dialogue, opening_lines }
import ./scene { Phase }

const time_for_a_line = 1400ms

pub helper playback(game: game, deal: Deal) {
  // The position of the line that's being spoken, or none if nothing is playing.
  pub var reached: Size? = none

  live story = game.progress.settled_story(deal)

  live script: List<Line> = if @story is some(story) {
    dialogue(deal, story)
  } else {
    opening_lines(deal, game.draft(deal))
  }

  pub live lines: List<Line> = if @reached is some(at) {
    @script[..min(at + 1, @script.size)]
  } else {
    @script
  }

  pub live phase: Phase = if @story is none {
    :waiting
  } else if @reached is none {
    :agreed
  } else {
    :haggling
  }

  // The last line closes the deal, and stays once the playing is over.
  pub action play() {
    restart if running

    // If these don't all fit in the window, the later ones win.
    for id in ["deal", "onward", "bubbles"] { Window.scroll_into_view(id) }
    for at in 0..@script.size - 1 {
      @reached = at
      await sleep(time_for_a_line)
    }

    @reached = none
  }

  // Another tab may start over while the deal is playing.
  task stop_if_unsettled {
    run while @story is none

    play.stop()
    @reached = none
  }
}
