import test_tabs { BrowserTab, css, open_blank_tab, open_tab, role }
import ../playing { deals_that_are, fill, pick, save_key, slip, store_save }

with test_tabs

const cut_off = `{"settled":[9,1,`

fn tab_with_save(text: Str?) -> BrowserTab {
  tab = open_blank_tab()
  store_save(tab, text)
  tab.visit("/")
  tab
}

fn shows_notice(tab: BrowserTab) -> Bool {
  tab.texts(role(:alert))
    .has("Your saved work on this ledger couldn’t be read, so it’s starting blank.")
}

test "a save that's cut off is announced until the player writes, and its text is kept" {
  tab = tab_with_save(cut_off)
  expect shows_notice(tab) and deals_that_are(tab, "settled") == []
  expect tab.count(css(":focus")) == 0
  tab.click("Next ledger")
  expect not shows_notice(tab)
  tab.click("Previous ledger")
  expect shows_notice(tab)

  tab.type("Otto’s fourth offer", "40")
  expect not shows_notice(tab) and tab.is_focused("Otto’s fourth offer")
  tab.reload()
  expect not shows_notice(tab) and slip(tab, 9) == "51 38 50 39 45 44 40"
  expect tab.stored(:local, "{save_key()}.unread") == cut_off
}

test "only a save that can't be read is announced" {
  for text in ["", "[]", `{"settled":[99]}`, `{"habits":[["ada","bluffing"]]}`] {
    expect shows_notice(tab_with_save(text))
  }

  for text in [`{}`, `{"settled":[9]}`, `{"settled":[0,15]}`] {
    expect not shows_notice(tab_with_save(text))
  }

  expect not shows_notice(tab_with_save(none))
}

test "dismissing the notice leaves the save as it was, and the focus in the ledger" {
  tab = tab_with_save(cut_off)
  tab.press_in("Dismiss", "enter")
  expect not shows_notice(tab) and tab.is_focused("Cleo and Otto, open")
  expect tab.stored(:local, save_key()) == cut_off
  tab.click("Ada and Otto, locked")
  expect not shows_notice(tab)
}

test "any writing ends the notice, even if it can't be saved or is then rubbed out" {
  tab = tab_with_save(cut_off)
  is_full = each(false, true)
  tab.set_storage_full(is_full)
  match each("price", "habit", "hint") {
    "price" => fill(tab, [41])
    "habit" => pick(tab, "Otto", "Mirror")
    else => tab.click("Hint")
  }

  expect not shows_notice(tab)
  tab.type("Otto’s fourth offer", "")
  pick(tab, "Otto", "Not sure yet")
  expect not shows_notice(tab)
  expect tab.stored(:local, if is_full { save_key() } else { "{save_key()}.unread" }) == cut_off
}

test "the notice stays while the player only looks around" {
  tab = tab_with_save(cut_off)
  tab.click("Shake on it")
  tab.click("Ada and Otto, locked")
  tab.click("Hint")
  expect shows_notice(tab) and tab.stored(:local, save_key()) == cut_off
}

test "the notice follows what another tab saves" {
  tab = tab_with_save(cut_off)
  fill(open_tab("/"), [40])
  expect not shows_notice(tab) and slip(tab, 9) == "51 38 50 39 45 44 40"
  store_save(tab, cut_off)
  expect shows_notice(tab)
}

test "the notice covers nothing, on a small phone or a laptop" {
  tab = tab_with_save(cut_off)
  tab.resize(each(340, 1366), 720)
  notice = tab.bounding_box(css(".alert"))
  expect notice.y + notice.height <= tab.bounding_box(css(".intro")).y
  expect not tab.overflows_horizontally(css("html"))
  tab.click("Shake on it")
  expect shows_notice(tab)
}
