test congratulation {
  40, [], 0            => "Sold for 40 coins."
  40, [:ada], 0        => "Sold for 40 coins. That proves Ada’s habit."
  40, [:ada, :otto], 1 => "Sold for 40 coins. That proves Ada’s and Otto’s habits, and unlocks 1 deal."
}

test describe_finding {
  :ada, :proved(0)           => "That proves Ada’s habit, but unlocks no deals."
  :ada, :proved(1)           => "That proves Ada’s habit, and unlocks 1 deal."
  :otto, :ruled_out(:two, 9) => "Otto’s slip with Cleo rules out “Two coins”. It’s crossed off, and that counts as a hint."
}
