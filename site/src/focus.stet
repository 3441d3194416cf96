// Keeps the keyboard's place when the control that has the focus is taken off the page.

// Call this before the page is drawn again. If nothing has the focus now, nothing is given it.
pub action keep() {
  skip if running

  id = focused_id() else return
  await next_draw()
  if focused_id() is not none { return }

  links = Window.find("nav a", "id").map(link => link.0)
  if stand_ins(id).first_where(it => links.has(it)) is some(link) {
    Window.focus(link)
  } else {
    Window.focus_match("#deal, #dossier", 0)
  }
}

// This is "" for an element that has no id.
fn focused_id() -> Text? {
  Window.find("body :not(:disabled)", "id").first_where(((_, has_focus)) => has_focus)?.0
}

// The masthead is drawn afresh for each ledger, and there's only one arrow at the first and last.
fn stand_ins(id: Str) -> List<Text> {
  match id {
    "previous" => [id, "next"]
    "next" => [id, "previous"]
    else => [id]
  }
}
