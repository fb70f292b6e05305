fn Flow.run_for(edit self, ticks: Int, most: Size = 300_000) -> Int {
  var moved = 0
  for _ in 0..ticks { moved += @tick(most) }
  moved
}

test "an hour moves exactly the rate's tons" (rate: TonsPerHour) {
  var flow = Flow { rate }
  expect flow.run_for(3600 * second) == rate * 1000
}

test "a fraction of a kilogram is kept through changes of rate" {
  var flow = Flow { rate: 35 }
  expect flow.run_for(1) == 0
  flow.rate = each(none, 0, 36)
  _ = flow.run_for(7)
  flow.rate = 1
  expect flow.run_for(1) == 1
  expect flow.run_for(35) == 0
}

// Each tick's share is 27 kg and 28/36, so ten ticks leave 28/36.
test "ore that can't move isn't made up later, but the fraction carries over" {
  var flow = Flow { rate: 1000 }
  expect flow.run_for(10, most: 0) == 0
  expect flow.run_for(1) == 28
}
