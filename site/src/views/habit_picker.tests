import test_tabs { BrowserTab, css, open_tab, wait }
import ../playing { crossed_in_menu, deals_that_are, is_within, pick, store_save, window_of }
import ../rules/level { Level }

with test_tabs

// How many options there are in each column of the seller's menu.
fn column_sizes(tab: BrowserTab) -> List<Int> {
  tab.click(css("#pick-seller"))
  wait(1s)
  var sizes = Map<Int, Int>()
  for box in tab.bounding_boxes(css(".habit-options button")) {
    sizes.get_or_insert(box.x.to_int_clamped(0, 9999), 0) += 1
  }

  tab.press("escape")
  sizes.values()
}

test "at 1280 wide, an apprentice's menu doesn't leave one option alone in a column" {
  tab = open_tab("/")
  tab.resize(1280, 800)
  expect not column_sizes(tab).has(1)
}

test "at any level and width, the menu's columns are as even as they can be" {
  set_time_limit(2m)

  level = each(Level.all)
  tab = open_tab("/?level={level.name}&number=1")
  if level == :magistrate { tab.click(css("#slip-0")) }
  for width in [340, 768, 1024, 1280, 1920] {
    tab.resize(width, 900)
    sizes = column_sizes(tab)
    expect sizes.size == if width < 1024 { 1 } else { 2 }
    expect sizes.sum() == level.habit_count + 1
    expect sizes.all(size => 0 <= sizes[0] - size <= 1)
  }
}

// Whether the open menu shows the whole of this habit's name, in a window of this size.
fn shows(tab: BrowserTab, habit: Str, width: Int, height: Int) -> Bool {
  wait(500ms)
  name = tab.bounding_box(css(".habit-options b", text: habit))
  is_within(name, tab.bounding_box(css(".habit-options")))
    and is_within(name, window_of(width, height))
}

test "on a phone, the menu opens at its first habit, or at the penciled one" {
  (width, height) = each((390, 664), (667, 320))
  tab = open_tab("/?level=auditor&number=1")
  tab.resize(width, height)
  tab.click(css("#slip-{deals_that_are(tab, "open")[0]}"))
  tab.click(css("#pick-seller"))
  expect shows(tab, "Two coins", width, height)

  tab.click(css(".habit-options b", text: "A tenth"))
  tab.click(css("#pick-seller"))
  expect shows(tab, "A tenth", width, height)
}

test "the keyboard goes down the whole menu, which always opens with the penciled habit in sight" {
  set_time_limit(2m)

  (width, height) = each((320, 568), (667, 320))
  tab = open_tab("/?level=auditor&number=1")
  tab.resize(width, height)
  tab.press_in(css("#pick-buyer"), "enter")
  for habit in Level.auditor.habits() {
    tab.press("enter")
    expect tab.texts(css("#pick-buyer")) == [habit.title]
    tab.press("enter")
    expect shows(tab, habit.title, width, height)
    tab.press("down")
  }

  tab.press("enter")
  expect tab.texts(css("#pick-buyer")) == ["Choose a habit"]
  tab.press("enter")
  expect shows(tab, "Two coins", width, height)
}

test "a hint crosses off the habit that it rules out, and choosing that again restores it" {
  tab = open_tab("/")
  for habit in ["Two coins", "Warming up"] {
    pick(tab, "Cleo", habit)
    tab.click("Hint")
  }

  tab.reload()
  expect crossed_in_menu(tab, "Cleo") == ["Two coins", "Warming up"]
  expect crossed_in_menu(tab, "Otto") == [] and tab.texts(css("#person-cleo small")) == ["unknown"]
  pick(tab, "Cleo", "Two coins")
  expect crossed_in_menu(tab, "Cleo") == ["Warming up"]
}

test "a hint that gives a habit restores it, if it was crossed off" {
  tab = open_tab("/")
  store_save(tab, `{"crosses":[["otto","fives"],["otto","two"]]}`)
  for _ in 0..2 { tab.click("Hint") }
  expect tab.texts(css("#person-otto small")) == ["Round fives?"]
  expect crossed_in_menu(tab, "Otto") == ["Two coins"]
}
