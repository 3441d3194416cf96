test congratulation {
  40, [], 0            => "Sold for 40 coins."
  40, [:ada], 0        => "Sold for 40 coins. That proves Ada’s habit."
  40, [:ada, :otto], 1 => "Sold for 40 coins. That proves Ada’s and Otto’s habits, and unlocks 1 deal."
}
