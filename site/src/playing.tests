// Steps and readings that the page tests share.
import json
import test_tabs { BoundingBox, BrowserTab, css }
import ./rules/cast { Deal, Person, all_deals, person_count }
import ./rules/habit { Price }
import ./rules/notes { Notes }

// A slip in the ledger, such as "51 38 50 39 45 44 _".
pub fn slip(tab: BrowserTab, deal: Int) -> Text {
  tab.texts(css("#slip-{deal} .offer")).map(it => if it.is_empty() { "_" } else { it }).join(" ")
}

// The numbers of the deals that are "locked", "open" or "settled".
pub fn deals_that_are(tab: BrowserTab, state: Str) -> List<Int> {
  List.filled_by(16, deal => deal).filter(deal => tab.count(css("#slip-{deal}.{state}")) == 1)
}

pub fn pick(tab: BrowserTab, person: Str, habit: Str) {
  tab.click("{person}’s habit")
  tab.click(css(".habit-options b", text: habit))
}

// The habits that this person's menu shows as crossed off, which a screen reader is told too.
pub fn crossed_in_menu(tab: BrowserTab, person: Str) -> List<Text> {
  tab.click("{person}’s habit")
  struck = tab.texts(css(".habit-options .crossed b"))
  expect tab.texts(css(".habit-options b:has(+ .sr-only)")) == struck
  expect tab.texts(css(".habit-options .sr-only")).all(words => words == ", crossed off")
  tab.press("escape")
  struck
}

// Types these prices into the current deal's fields, from the top down.
pub fn fill(tab: BrowserTab, prices: [Int]) {
  fields = List.filled_by(8, at => at).filter(at => tab.count(css("#offer-{at}")) == 1)
  expect fields.size == prices.size
  for i, at in fields { tab.type(css("#offer-{at}"), "{prices[i]}") }
}

// Types each of these offers that the current deal has a field for.
pub fn fill_from(tab: BrowserTab, offers: [Price]) {
  for at, price in offers {
    if tab.count(css("#offer-{at}")) == 1 { tab.type(css("#offer-{at}"), "{price}") }
  }
}

// Writes in whatever the current deal lacks, going by a ledger's answers, and shakes on it.
pub fn restore_current_deal(
  tab: BrowserTab,
  habit_of: fn(Person) -> Text,
  offers_in: fn(Deal) -> List<Price>,
) {
  for person in Person.all {
    if tab.is_visible("{person.title}’s habit") { pick(tab, person.title, habit_of(person)) }
  }

  deal = all_deals.first_where(it => tab.count(css("#slip-{it}[aria-current]")) == 1)
    else panic("no deal is current")
  fill_from(tab, offers_in(deal))
  tab.click("Shake on it")
}

pub fn open_dossier(tab: BrowserTab, name: Str) { tab.click(css("#person-{name}")) }

// Pencils in this habit in the open dossier, where it isn't penciled yet, and presses Prove it.
pub fn try_to_prove(tab: BrowserTab, habit: Str) {
  tab.click(css(".suspects .habit", text: habit))
  tab.click("Prove it")
}

// Proves each of these people's habits in their dossier.
pub fn prove_all(tab: BrowserTab, habits: [(Str, Str)]) {
  for (name, habit) in habits {
    open_dossier(tab, name)
    try_to_prove(tab, habit)
  }
}

// The words of each toast, as long as a screen reader would be told of them.
pub fn toasts(tab: BrowserTab) -> List<Text> { tab.texts(css("[aria-live] .toast > :not(button)")) }

pub fn score(tab: BrowserTab) -> Text { tab.texts(css(".score span")).join(", ") }

pub fn advice(tab: BrowserTab) -> Text { tab.texts(css(".advice > span")).join("") }

// The buttons that follow the advice.
pub fn leads(tab: BrowserTab) -> List<Text> { tab.texts(css(".advice button")) }

pub fn window_of(width: Int, height: Int) -> BoundingBox {
  BoundingBox { x: 0.0, y: 0.0, width: F64(width), height: F64(height) }
}

// How far the box sticks out of the frame, on its worst side.
fn overhang(box: BoundingBox, frame: BoundingBox) -> F64 {
  across = max(frame.x - box.x, (box.x + box.width) - (frame.x + frame.width))
  down = max(frame.y - box.y, (box.y + box.height) - (frame.y + frame.height))
  max(across, down)
}

// Scrolling goes by whole pixels, so an edge may be out by a fraction of one.
pub fn is_within(box: BoundingBox, frame: BoundingBox) -> Bool { overhang(box, frame) < 1.0 }

pub fn is_wholly_within(box: BoundingBox, frame: BoundingBox) -> Bool {
  overhang(box, frame) <= 0.0
}

// Most tests play this one, whose answers are in first_ledger.tests.
const first_ledger = "apprentice-1"

// The name that a ledger's notes are stored under.
pub fn save_key(ledger: Str = first_ledger) -> Text { "ledger-{ledger}" }

// Replaces a ledger's save, as another tab would.
pub fn store_save(tab: BrowserTab, save: Str?, ledger: Str = first_ledger, is_heard: Bool = true) {
  tab.store(:local, save_key(ledger: ledger), save, is_heard: is_heard)
}

// The count of hints in this ledger's save. The page itself shows it only in the finale.
pub fn hints_taken(tab: BrowserTab, ledger: Str = first_ledger) -> Size {
  json.decode<Notes>(tab.stored(:local, save_key(ledger: ledger)) else `{}`).hints
}

// A save that finishes any ledger that handshakes can, or all but one of its deals. A deal that's
// listed while it's locked is passed over, so this goes round them all once for each person whose
// habit there is to prove.
pub fn finished_save(but_for: Deal? = none) -> Text {
  round = all_deals.filter(deal => deal != but_for).map(deal => "{deal}").join(",")
  "\{\"settled\":[{List.filled(person_count, round).join(",")}]}"
}
