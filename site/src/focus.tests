import test_tabs { BrowserTab, css, open_tab }
import ./playing { fill, finished_save, open_dossier, store_save }

with test_tabs

fn number(tab: BrowserTab) -> Text { tab.texts(css("#number")).join("") }

test "an arrow or a level keeps the focus, so it can be pressed again" {
  tab = open_tab("/")
  tab.focus("Next ledger")
  for _ in 0..2 { tab.press("enter") }
  expect number(tab) == "No. 3"

  tab.focus("Previous ledger")
  for _ in 0..2 { tab.press("enter") }
  expect number(tab) == "No. 1" and focused(tab) == "Next ledger"

  tab.press_in("Bookkeeper", "enter")
  expect tab.texts(css(".levels [aria-current]")) == ["Bookkeeper"] and tab.is_focused("Bookkeeper")
}

test "at the last ledger, the focus goes to the other arrow" {
  tab = open_tab("/?level=apprentice&number=998")
  tab.press_in("Next ledger", "enter")
  expect number(tab) == "No. 999" and focused(tab) == "Previous ledger"
}

test "rubbing out goes to the blank price, and starting over goes to the deal" {
  tab = open_tab("/")
  tab.type("Otto’s fourth offer", "41")
  tab.press_in("Rub out", "enter")
  expect tab.value("Otto’s fourth offer") == "" and tab.is_focused("Otto’s fourth offer")
  for key in ["4", "0"] { tab.press(key) }
  expect tab.value("Otto’s fourth offer") == "40"

  tab.press_in("Start over", "enter")
  tab.press_in("Rub it all out", "enter")
  expect tab.is_focused("Cleo at Otto’s stall")
}

test "rubbing out goes to the first of several blanks" {
  tab = open_tab("/")
  tab.click("Ada and Otto, locked")
  fill(tab, [45, 40, 35, 36])
  tab.click("Rub out")
  expect tab.is_focused("Otto’s second offer")
}

test "the finale's link goes to the next ledger's deal" {
  tab = open_tab("/")
  store_save(tab, finished_save())
  tab.press_in("Close the books", "enter")
  tab.press_in("Open No. 2", "enter")
  expect number(tab) == "No. 2" and tab.is_focused(css("#deal"))
}

// Between them, these show every control of a ledger.
table Stage | notes: Text {
  blank     | `{}`
  begun     | `{"settled":[9],"prices":[[[1,2],45]]}`
  ready     | `{"habits":[["otto","fives"],["cleo","mirror"]],"prices":[[[9,6],40]]}`
  finished  | finished_save()
}

fn tab_at(stage: Stage) -> BrowserTab {
  tab = open_tab("/")
  store_save(tab, stage.notes)
  tab
}

fn return_to(tab: BrowserTab, stage: Stage) {
  store_save(tab, stage.notes)
  tab.visit("/?level=apprentice&number=1")
}

// The name of whatever has the focus, if that can take a key.
fn focused(tab: BrowserTab) -> Text? {
  if tab.count(css(":focus:not(:disabled)")) == 1 { tab.name_of(css(":focus")) } else { none }
}

// A target for each control that Tab reaches, with one slip and one nameplate standing for all.
fn controls(tab: BrowserTab) -> List<Text> {
  var names = List<Text>(), targets = List<Text>()
  tab.focus("Apprentice")
  while focused(tab) is some(name) and not names.has(name) {
    names.push(name)
    if tab.count(css(".slip:focus, .nameplate:focus, .seal:focus")) == 0 {
      // A control's tooltip may have the same name.
      is_labeled = tab.attribute(css(":focus"), "aria-label") is not none
      targets.push(if is_labeled { css("[aria-label=\"{name}\"]") } else { name })
    }

    tab.press("tab")
  }

  expect targets.size >= 8
  targets + [css("#slip-0"), css("#person-ada")]
}

test "whichever control is pressed, and then pressed again, something still has the focus" {
  set_time_limit(5m)

  stage = each(Stage.all)
  tab = tab_at(stage)
  for control in controls(tab) {
    return_to(tab, stage)
    tab.focus(control)
    for _ in 0..2 {
      tab.press("enter")
      expect focused(tab) is not none
    }
  }
}

test "Back and Forward keep the focus on a level or an arrow, and otherwise go to the deal" {
  set_time_limit(2m)

  tab = open_tab("/?level=apprentice&number=2")
  tab.click("Next ledger")
  for control in controls(tab) {
    tab.focus(control)
    expected = if tab.count(css("nav :focus")) == 1 { control } else { css("#deal") }
    tab.back()
    expect number(tab) == "No. 2" and tab.is_focused(expected)
    tab.forward()
    expect number(tab) == "No. 3" and tab.is_focused(expected)
  }
}

test "another tab's save leaves the focus alone, or on the deal if it takes the control away" {
  set_time_limit(5m)

  before = each(Stage.all)
  after = each(Stage.all.filter(stage => stage != before))
  tab = tab_at(before)
  for control in controls(tab) {
    return_to(tab, before)
    tab.focus(control)
    store_save(tab, after.notes)
    is_kept = tab.is_visible(control) and tab.is_enabled(control)
    expect tab.is_focused(if is_kept { control } else { css("#deal") })
  }
}

test "another tab's save doesn't swap the deal that has the focus for a new next one" {
  tab = tab_at(:begun)
  tab.focus("Otto’s third offer")
  store_save(tab, `{"settled":[9,11]}`)
  expect tab.is_focused("Otto’s third offer") and tab.is_visible("Ada at Otto’s stall")
  store_save(tab, `{}`)
  expect tab.is_focused("Otto’s third offer") and tab.is_visible("Ada at Otto’s stall")
}

test "rubbing out goes to the first blank, even in a tab that has missed a save" {
  tab = tab_at(:begun)
  tab.focus("Rub out")
  store_save(tab, `{"settled":[9,11],"prices":[[[1,4],40]]}`, is_heard: false)
  tab.press("enter")
  expect tab.is_focused("Otto’s second offer") and tab.value("Otto’s third offer") == ""
}

test "a player who decides not to leave or start over keeps their place" {
  tab = open_tab("/")
  tab.set_storage_full(true)
  tab.click("Hint")
  tab.press_in("Next ledger", "enter")
  expect number(tab) == "No. 1" and focused(tab) == "Next ledger"
  tab.press_in("Start over", "enter")
  tab.press("escape")
  expect focused(tab) == "Start over"
}

test "neither loading the page nor another tab's save takes the focus" {
  tab = open_tab("/")
  expect focused(tab) is none
  for stage in Stage.all {
    store_save(tab, stage.notes)
    expect focused(tab) is none
    tab.reload()
    expect focused(tab) is none
  }

  tab.press_in("Next ledger", "enter")
  tab.reload()
  expect number(tab) == "No. 2" and focused(tab) is none
}

const dossier_controls: List<Text> = ["Pencil in Warming up", "Cross off Mirror", "Prove it"]

test "whichever of a dossier's controls is pressed twice, something still has the focus" {
  tab = open_tab("/")
  store_save(tab, each(`{}`, `{"habits":[["ada","two"]]}`, `{"habits":[["ada","warming"]]}`))
  open_dossier(tab, "ada")
  tab.focus(each(dossier_controls + [css("#exhibit-0")]))
  for _ in 0..2 {
    tab.press("enter")
    expect focused(tab) is not none
  }
}

test "if another tab's save takes a dossier's control away, the focus goes to the dossier" {
  tab = open_tab("/")
  open_dossier(tab, "ada")
  control = each(dossier_controls)
  tab.focus(control)
  store_save(tab, `{"settled":[9]}`)
  expect tab.is_focused(control)
  store_save(tab, `{"later_steps":["ada"]}`)
  expect tab.is_focused(css("#dossier"))

  tab.focus("Next deal")
  store_save(tab, `{}`)
  expect tab.is_focused(css("#dossier"))
}

test "at a magistrate's ledger, the focus goes to the dossier where it would go to the deal" {
  tab = open_tab("/?level=magistrate&number=1")
  store_save(tab, `{"hints":1}`, ledger: "magistrate-1")
  tab.click(css("#slip-5"))
  tab.press_in("Start over", "enter")
  tab.press_in("Rub it all out", "enter")
  expect focused(tab) == "Mira’s dossier"

  tab.click("Next ledger")
  tab.focus("Prove it")
  tab.back()
  expect number(tab) == "No. 1" and focused(tab) == "Mira’s dossier"

  store_save(tab, `{"later_steps":["mira"]}`, ledger: "magistrate-1")
  expect focused(tab) == "Mira’s dossier"
  store_save(tab, `{"later_steps":[`, ledger: "magistrate-1")
  tab.press_in("Dismiss", "enter")
  expect tab.is_focused(css("#person-mira"))
}
