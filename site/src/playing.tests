// Steps and readings that the page tests share.
//
// Most of them play the first apprentice ledger, which was solved by hand. Its rows are Ada, Bram,
// Cleo and Dov, and its columns are Mira, Otto, Suki and Tariq. Only deal 9 starts open.
//
//     Mira: half the gap   Otto: round fives   Suki: mirror   Tariq: half the gap
//     Ada: warming up      Bram: warming up    Cleo: mirror   Dov: four coins
import test_tabs { BrowserTab, css }

// A slip in the ledger, such as "51 38 50 39 45 44 _".
pub fn slip(tab: BrowserTab, deal: Int) -> Text {
  tab.texts(css("#slip-{deal} .offer")).map(it => if it.is_empty() { "_" } else { it }).join(" ")
}

// The numbers of the deals that are "locked", "open" or "settled".
pub fn deals_that_are(tab: BrowserTab, standing: Str) -> List<Int> {
  List.filled_by(16, deal => deal).filter(deal => tab.count(css("#slip-{deal}.{standing}")) == 1)
}

pub fn pick(tab: BrowserTab, person: Str, habit: Str) {
  tab.click("{person}’s habit")
  tab.click(css(".habit-options b", text: habit))
}
