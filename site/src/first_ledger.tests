// Apprentice No. 1, which most of the page tests play. Its rows are Ada, Bram, Cleo and Dov, and
// its columns are Mira, Otto, Suki and Tariq. Only deal 9 starts open.
//
// These answers were worked out by hand. Don't ask the setter for them, since they check it.
import test_tabs { BrowserTab }
import ./playing { fill, pick, prove_all }
import ./rules/cast { Person }
import ./rules/habit { Price }

pub table true_habit(person: Person) -> Str {
  :mira  => "Half the gap"
  :otto  => "Round fives"
  :suki  => "Mirror"
  :tariq => "Half the gap"
  :ada   => "Warming up"
  :bram  => "Warming up"
  :cleo  => "Mirror"
  :dov   => "Four coins"
}

pub const true_offers: List<List<Price>> = [
  [64, 34, 49, 35, 42, 37, 39, 40],
  [50, 30, 45, 31, 40, 33, 35, 36],
  [26, 20, 23, 21, 22, 23],
  [58, 43, 50, 44, 47, 46, 46],
  [35, 19, 27, 20, 23, 22, 22],
  [62, 46, 60, 47, 55, 49, 50, 52],
  [31, 24, 28, 25, 27, 27],
  [63, 47, 55, 48, 51, 50, 50],
  [39, 34, 36, 37],
  [51, 38, 50, 39, 45, 44, 40],
  [48, 37, 45, 40, 42, 43],
  [47, 38, 42, 43],
  [27, 12, 19, 16, 17, 20],
  [35, 17, 30, 21, 25, 25],
  [46, 31, 43, 35, 39, 39],
  [55, 40, 47, 44, 45, 48],
]

pub fn settle_first_deal(tab: BrowserTab) {
  pick(tab, "Otto", "Round fives")
  pick(tab, "Cleo", "Mirror")
  fill(tab, [40])
  tab.click("Shake on it")
}

// Proves these people's habits in their dossiers, in this order.
pub fn prove_true_habits(tab: BrowserTab, people: [Person]) {
  prove_all(tab, people.map(person => (person.name, true_habit(person))))
}
