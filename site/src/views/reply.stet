// The answer to something that the player asked for in a deal or a dossier.

// An answer ends in two ways, and neither covers the other:
//
// - It shows only while `situation` gives what it did when the answer was given. That catches a
//   change that comes from outside the panel, such as another tab's save.
// - The panel calls `forget` at each of the player's own edits. Otherwise, undoing the edit would
//   bring back the situation, and the old answer with it.
pub helper reply<Words: Copy + Owned, Situation: Equal + Copy + Owned>(
  situation: fn() -> Situation,
) {
  var given: (Words, Situation)? = none

  pub live current: Words? = if @given is some((words, then)) and then == situation() {
    words
  } else {
    none
  }

  pub fn say(words: Words?) { @given = words.map(it => (it, situation())) }

  pub fn forget() { @given = none }
}
