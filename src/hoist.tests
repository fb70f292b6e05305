import ./units { degree, meter, meter_per_second }

const minute = 60 * second

fn Hoist.run_for(edit self, ticks: Int) {
  for _ in 0..ticks { @tick() }
}

fn Hoist.run_until(edit self, is_done: fn(Hoist) -> Bool) {
  deadline = @now + 240 * minute
  while not is_done(self) {
    if @now == deadline { panic("it didn't happen in four hours") }
    @tick()
  }
}

// A hoist whose bucket A has risen to this depth with the first load.
fn lifted_to(depth: Int) -> Hoist {
  var hoist = Hoist(1)
  hoist.obey(:start)
  hoist.run_until(now => now.depth(:a) <= depth)
  hoist
}

fn Hoist.is_within_limits(self) -> Bool {
  @activity() is not :tripped and @drum.speed.abs() <= min(@depth_limit(), @motor.speed_limit())
}

test "the hoist waits until it's started, and then works through its cycle" {
  var hoist = Hoist(1)
  hoist.run_for(minute)
  var seen: List<Activity> = [hoist.activity()]
  hoist.obey(:start)
  while hoist.ore.delivered == 0 {
    seen.push(hoist.activity())
    hoist.tick()
  }

  seen.dedup()
  expect seen.map(activity => activity.name).join(" ")
    == "idle weighing proving winding loading weighing proving winding loading"
}

test "through a whole shift, the hoist keeps to its limits and slows as the motor warms" {
  var hoist = Hoist(7), late_top_speed = 0
  hoist.obey(:set_load(each(12_000, 14_000)))
  hoist.obey(:start)
  while hoist.now < 480 * minute {
    hoist.tick()
    expect hoist.is_within_limits()
    if hoist.now > 420 * minute { late_top_speed = max(late_top_speed, hoist.drum.speed) }
  }

  expect 100 * degree < hoist.motor.temperature < 130 * degree
  expect 7 * meter_per_second < late_top_speed < 23 * meter_per_second / 2
  expect hoist.ore.delivered > 2_000_000
  expect hoist.ore.spilled * 50 < hoist.ore.delivered
}

test "each marker corrects a drift of no more than a thousandth of the way from the last" {
  var hoist = lifted_to(1195 * meter)
  for depth in [1190, 1100, 850, 600, 350, 100, 10] {
    hoist.run_until(now => now.depth(:a) < depth * meter)
    correction = hoist.counter.last_correction else panic("no marker was seen")
    expect correction.marker_depth == depth * meter
    expect 0 < correction.amount.abs() <= 252 * units.millimeter
    expect hoist.counter.position == hoist.drum.position
  }
}

test "a stop in mid-shaft is gentle, and the motor has to prove itself again" {
  var hoist = lifted_to(600 * meter)
  hoist.obey(:stop)
  hoist.run_until(now => now.activity() is not :stopping)
  expect hoist.activity() == :idle
  expect 508 * meter < hoist.depth(:a) < 512 * meter

  hoist.tick()
  hoist.obey(:start)
  hoist.run_for(second)
  expect hoist.activity() == :proving
  hoist.run_until(now => now.ore.delivered > 0)
}

test "an emergency stop holds until it's reset, and a reset doesn't restart the hoist" {
  var hoist = lifted_to(600 * meter)
  hoist.obey(:emergency_stop)
  expect hoist.obey(:reset) fails :still_moving
  hoist.run_for(minute)
  expect hoist.obey(:start) fails :tripped

  hoist.obey(:reset)
  hoist.run_for(minute)
  expect hoist.activity() == :idle
  hoist.obey(:start)
  hoist.run_until(now => now.ore.delivered > 0)
}

type Pause = Int where 0 <= it <= 2 * minute
type Order = start | stop | set_load(LoadSetting)

test "no ordinary orders make a healthy hoist speed or trip" (seed: Int, orders: [(Order, Pause)]) {
  var hoist = Hoist(seed)
  hoist.obey(:start)
  for (order, pause) in orders {
    hoist.obey(match order {
      :start => :start
      :stop => :stop
      :set_load(kg) => :set_load(kg)
    })

    for _ in 0..pause {
      hoist.tick()
      expect hoist.is_within_limits()
      if hoist.activity() is :loading {
        // This is what landings.stays_at_chute needs.
        expect (hoist.drum.position - hoist.target()).abs() <= 50 * units.millimeter
      }
    }
  }
}
