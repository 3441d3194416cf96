test congratulation {
  40, [], 0            => "Sold for 40 coins."
  40, [:ada], 0        => "Sold for 40 coins. That proves Ada’s habit."
  40, [:ada, :otto], 1 => "Sold for 40 coins. That proves Ada’s and Otto’s habits, and unlocks 1 deal."
}

test describe_finding {
  :ada, :proved(0)           => "That proves Ada’s habit, but unlocks no deals."
  :ada, :proved(1)           => "That proves Ada’s habit, and unlocks 1 deal."
  :otto, :ruled_out(:two, 9) => "Otto’s slip with Cleo rules out “Two coins”. It’s crossed off, and that counts as a hint."
}

test describe_sums {
  SumsReport { settled: [], left: [] }          => "The clerk found no sums left to settle."
  SumsReport { settled: [0, 4], left: [] }      => "The clerk settled 2 deals."
  SumsReport { settled: [], left: [9] }         => "The clerk settled no deals, and left 1 for you to check: Cleo and Otto’s."
  SumsReport { settled: [0], left: [7, 8, 13] } => "The clerk settled 1 deal, and left 3 for you to check, starting with Bram and Tariq’s."
}
