// Which ledger is open. The address says, and otherwise it's the one that was open last time.
import json { Json }
import router
import storage
import ./rules/level { Edition, LedgerNumber, Level }

data Bookmarks { level: Level = :apprentice, numbers: Map<Level, LedgerNumber> = Map() }
Bookmarks is Json

// Earlier releases used this name. It may be another app's, so it's only ever read.
live inherited = storage.slot("bookmarks", Bookmarks {})

live bookmarks = storage.slot("ledger-bookmarks", @inherited.value)

// This is read once, so that turning to another ledger in a second tab doesn't move this one.
var last_time = latest_at(@bookmarks.value.level)

pub live edition = edition_in_address() else @last_time

fn edition_in_address() -> Edition? {
  level = try Level.from_name(try router.query("level"))
  number = try (try router.query("number")).to_int()
  Edition { level, number: try LedgerNumber.of(number) }
}

pub fn address_of(edition: Edition) -> Href {
  "?level={edition.level.name}&number={edition.number}"
}

// The ledger that was last opened at this level.
pub fn latest_at(level: Level) -> Edition {
  Edition { level, number: @bookmarks.value.numbers.get(level) else 1 }
}

// The address always names the open ledger, so that it can be shared.
task keep_bookmark {
  restart on @edition

  open = @edition
  if edition_in_address() is none { router.replace(address_of(open)) }
  @bookmarks.change(it => {
    it.level = open.level
    it.numbers[open.level] = open.number
  })
}
