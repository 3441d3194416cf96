// How hard a ledger is.
import ./habit { Habit }

// `backward_deals` is how many of the deals the setter tries to tear an opening offer from.
pub table Level | title: Str   | habit_count: Size | backward_deals: Size {
  apprentice    | "Apprentice" | 6                 | 0
  bookkeeper    | "Bookkeeper" | 8                 | 5
  auditor       | "Auditor"    | 10                | 9
  magistrate    | "Magistrate" | 8                 | 0
}

pub const last_number = 999

pub type LedgerNumber = Int where 1 <= it <= last_number

// One of the ledgers that there are to play.
pub data Edition { level: Level, number: LedgerNumber }

pub fn Level.habits(self) -> List<Habit> {
  claim result.size == @habit_count and result.all_distinct(habit => habit)

  Habit.all[..@habit_count]
}
