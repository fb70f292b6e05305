test "the counter drifts with distance, and a marker puts it right" {
  var counter = Counter(100 * meter)
  for _ in 0..250 { counter.count(meter, drift: 1000) }
  expect units.meters(counter.position) == 350.25

  is_trusted = counter.correct(350 * meter, 350 * meter)
  expect is_trusted
  expect counter.position == 350 * meter
  expect counter.last_correction == Correction { marker_depth: 350 * meter, amount: -meter / 4 }
}

test "a marker is seen once in either direction, even if a tick ends exactly on it" {
  expect marker_between(99 * meter, 100 * meter) == 100 * meter
  expect marker_between(100 * meter, 100 * meter) is none
  expect marker_between(100 * meter, 101 * meter) is none
  expect marker_between(101 * meter, 100 * meter) is none
  expect marker_between(100 * meter, 99 * meter) == 100 * meter
}

test "the counter is trusted if it's up to 2 m out, either way" {
  (error, should_trust) = each((2 * meter, true), (2 * meter + 1, false))
  var counter = Counter(600 * meter + each(1, -1) * error)
  is_trusted = counter.correct(600 * meter, 600 * meter)
  expect is_trusted == should_trust
}
