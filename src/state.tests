fn State.cycles(self) -> List<logbook.Cycle> { @logbook.cycles.page(0).map(entry => entry.1) }

fn started() -> State {
  var state = State(1)
  state.obey(:start)
  state
}

test "the buckets take turns, and their cycles account for all the time and all the ore" {
  var state = started()
  while state.logbook.cycles.total < 20 { state.advance(1) }

  cycles = state.cycles()
  for i in 1..cycles.size {
    expect cycles[i].bucket == cycles[i - 1].bucket.partner()
    expect cycles[i].counted_until - cycles[i - 1].counted_until == cycles[i].times.working
  }

  // The motor is cool for the first ten, and has slowed the hoist by the last.
  for cycle in cycles[..10] {
    expect 115 * second < cycle.winding_time < cycle.times.working < 140 * second
  }

  expect 150 * second < cycles[19].times.working < 160 * second
  expect cycles.sum(cycle => cycle.delivered) == state.hoist.ore.delivered
  expect cycles.sum(cycle => cycle.weighed) + state.hoist.weighed == state.hoist.ore.loaded
  expect state.logbook.mean_cycle_time() == cycles.sum(cycle => cycle.times.working) / 20
}

test "a stop is logged once however often it's asked for, and counts as a delay" {
  var state = started()
  state.advance(60 * second)
  for _ in 0..3 {
    state.obey(:emergency_stop)
    state.advance(100 * second)
  }

  state.obey(:reset)
  state.obey(:start)
  state.advance(150 * second)
  expect state.logbook.trips.page(0).map(((_, trip)) => (trip.cause, trip.at)) == [(:operator, 600)]
  expect state.cycles().map(cycle => cycle.times.delay()) == [300 * second]
}

test "the clock is still running after four years at the highest rate" {
  four_years = 24h * 1461
  expect ticks_in(four_years + 1s, 10_000) - ticks_in(four_years, 10_000) == 10_000 * second
}
