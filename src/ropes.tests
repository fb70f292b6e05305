test "one bucket rises as far as its partner descends" (position: Position) {
  expect depth(:a, position, Payloads {}) + depth(:b, position, Payloads {}) == 1200 * meter
}

// By hand, 12,000 kg * 9.81 * 1,250 m / 130 MN is 1.1319 m.
test "a load stretches a long rope more than a short one" {
  loaded = Payloads { a: 12_000, b: 12_000 }
  expect units.meters(depth(:a, station_depth, loaded)) == 1201.131
  expect units.meters(depth(:b, station_depth, loaded)) == 0.045
}

test "the imbalance is the weight of the heavier side's extra ore and rope" {
  expect imbalance(600 * meter, Payloads {}) == 0
  expect imbalance(600 * meter, Payloads { b: 1000 }) == -9810
  expect imbalance(0, Payloads {}) == -94_176
  expect imbalance(station_depth, Payloads { a: 12_000 }) == 211_896
}
