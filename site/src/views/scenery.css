.stall-back { fill: color-mix(in srgb, var(--tint) 30%, #f6e3bd); }
.stripe { fill: var(--tint); }
.plain-stripe { fill: #fffaf0; }
