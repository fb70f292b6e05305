import ./units { degree, meter, meter_per_second }

const minute = 60 * second

fn Hoist.run_for(edit self, ticks: Int) {
  for _ in 0..ticks { @tick() }
}

fn Hoist.run_until(edit self, is_done: fn(Hoist) -> Bool) {
  deadline = @now + 240 * minute
  while not is_done(self) {
    if @now == deadline { panic("it didn't happen in four hours") }
    @tick()
  }
}

fn Hoist.restart(edit self) {
  @obey(:reset)
  @obey(:start)
}

// A refusal is a fair answer to a command at a random time.
fn Hoist.try_to_obey(edit self, command: Command) {
  @obey(command) catch _ {}
}

fn Hoist.try_to_restart(edit self) {
  @try_to_obey(:reset)
  @try_to_obey(:start)
}

// A new hoist that has been given these settings, and then started.
fn started(seed: Int, settings: [Command] = []) -> Hoist {
  var hoist = Hoist(seed)
  for setting in settings { hoist.obey(setting) }
  hoist.obey(:start)
  hoist
}

// A hoist whose bucket A has risen to this depth with the first load.
fn lifted_to(depth: Int) -> Hoist {
  var hoist = started(1)
  hoist.run_until(now => now.depth(:a) <= depth)
  hoist
}

fn Hoist.is_within_limits(self) -> Bool {
  @activity() is not :tripped and @drum.speed.abs() <= min(@depth_limit(), @motor.speed_limit())
}

fn Hoist.repair_and_deliver(edit self) {
  @obey(:emergency_stop)
  for fault in Fault.all { @obey(:set_fault(fault, false)) }
  @run_until(now => now.drum.speed == 0 and now.motor.temperature <= 130 * degree)
  for setting in [Command.set_feed(none), :set_draw(none), :set_load(12_000)] { @obey(setting) }
  @restart()
  delivered = @ore.delivered
  @run_for(20 * minute)
  expect @drum.trip_cause() is none
  expect @ore.delivered > delivered + 11_000
}

// ## Ordinary work

test "the hoist waits until it's started, and then works through its cycle" {
  var hoist = Hoist(1)
  hoist.run_for(minute)
  var seen: List<Activity> = [hoist.activity()]
  hoist.obey(:start)
  while hoist.ore.delivered == 0 {
    seen.push(hoist.activity())
    hoist.tick()
  }

  seen.dedup()
  expect seen.map(activity => activity.name).join(" ")
    == "idle weighing proving winding loading weighing proving winding loading"
}

test "through a whole shift, the hoist keeps to its limits and slows as the motor warms" {
  var hoist = started(7, [:set_load(each(12_000, 14_000))]), late_top_speed = 0
  while hoist.now < 480 * minute {
    hoist.tick()
    expect hoist.is_within_limits()
    if hoist.now > 420 * minute { late_top_speed = max(late_top_speed, hoist.drum.speed) }
  }

  expect 100 * degree < hoist.motor.temperature < 130 * degree
  expect 7 * meter_per_second < late_top_speed < 23 * meter_per_second / 2
  expect hoist.ore.delivered > 2_000_000
  expect hoist.ore.spilled * 250 < hoist.ore.delivered
}

test "each marker corrects a drift of no more than a thousandth of the way from the last" {
  var hoist = lifted_to(1195 * meter)
  for depth in [1190, 1100, 850, 600, 350, 100, 10] {
    hoist.run_until(now => now.depth(:a) < depth * meter)
    correction = hoist.counter.last_correction else panic("no marker was seen")
    expect correction.marker_depth == depth * meter
    expect 0 < correction.amount.abs() <= 252 * units.millimeter
    expect hoist.counter.position == hoist.drum.position
  }
}

test "a stop in mid-shaft is gentle, and the motor has to prove itself again" {
  var hoist = lifted_to(600 * meter)
  hoist.obey(:stop)
  hoist.run_until(now => now.activity() is not :stopping)
  expect hoist.activity() == :idle
  expect 508 * meter < hoist.depth(:a) < 512 * meter

  hoist.tick()
  hoist.obey(:start)
  hoist.run_for(second)
  expect hoist.activity() == :proving
  hoist.run_until(now => now.ore.delivered > 0)
}

test "an emergency stop holds until it's reset, and a reset doesn't restart the hoist" {
  var hoist = lifted_to(600 * meter)
  hoist.obey(:emergency_stop)
  expect hoist.obey(:reset) fails :still_moving
  hoist.run_for(minute)
  expect hoist.obey(:start) fails :tripped

  hoist.obey(:reset)
  hoist.run_for(minute)
  expect hoist.activity() == :idle
  hoist.obey(:start)
  hoist.run_until(now => now.ore.delivered > 0)
}

test "a stop pauses loading, and a start pours the rest" {
  var hoist = started(1)
  hoist.run_until(now => now.ore.loaded == 5000)
  hoist.obey(:stop)
  hoist.run_for(minute)
  expect (hoist.activity(), hoist.ore.loaded) == (:idle, 5000)

  hoist.obey(:start)
  hoist.run_until(now => now.next_to_load is :b)
  expect hoist.ore.loaded == hoist.weighed
}

type Pause = Int where 0 <= it <= 2 * minute
type Order = start | stop | set_load(LoadSetting)

test "no ordinary orders make a healthy hoist speed or trip" (seed: Int, orders: [(Order, Pause)]) {
  var hoist = started(seed)
  for (order, pause) in orders {
    hoist.obey(match order {
      :start => :start
      :stop => :stop
      :set_load(kg) => :set_load(kg)
    })

    for _ in 0..pause {
      hoist.tick()
      expect hoist.is_within_limits()
      if hoist.activity() is :loading {
        // This is proved to be near enough for landings.can_load.
        expect (hoist.drum.position - hoist.target()).abs() <= 50 * units.millimeter
      }
    }
  }
}

test "after an emergency stop at any depth, a healthy hoist finishes its wind within its limits" {
  var hoist = lifted_to(each(1200, 1198, 1150, 600, 130, 100, 50, 20, 10, 5, 3, 2, 1) * meter)
  hoist.obey(:emergency_stop)
  hoist.run_until(now => now.drum.speed == 0)
  hoist.restart()

  load = hoist.ore.aboard.a
  hoist.run_until(now => not now.is_within_limits() or now.next_to_load is :a)
  expect hoist.is_within_limits()
  expect hoist.ore.delivered == load
}

type Halts = List<(Pause, Bool)> where it.size <= 20

test "a hoist that has had no fault is never off its landing, however it's stopped and restarted" (
  seed: Int,
  load: LoadSetting,
  halts: Halts,
) {
  var hoist = started(seed, [:set_load(load)])
  for (pause, is_emergency) in halts {
    hoist.run_for(pause)
    hoist.obey(if is_emergency { :emergency_stop } else { :stop })
    hoist.run_until(now => now.drum.speed == 0)
    expect hoist.drum.trip_cause() != :off_landing
    hoist.restart()
  }

  hoist.run_for(5 * minute)
  expect hoist.drum.trip_cause() is none
}

test "a warm hoist keeps to its limits when it's stopped and started every few seconds" {
  (running, resting) = each((3, 1), (5, 3), (30, 5))
  var hoist = started(1, [:set_load(14_000)])
  hoist.run_until(now => now.motor.temperature > 105 * degree)
  for ticks in 0..20 * minute {
    hoist.obey(if ticks / second % (running + resting) < running { :start } else { :stop })
    hoist.tick()
    expect hoist.is_within_limits()
  }
}

// This is the one known way to trip a healthy hoist without `estop`. Rule 6 in NOTES.md allows it.
test "stopping each time that the brake releases keeps the motor straining until it overheats" {
  var hoist = lifted_to(1190 * meter)
  while hoist.activity() is not :tripped and hoist.now < 60 * minute {
    hoist.obey(if hoist.drum.brake is :released { :stop } else { :start })
    hoist.tick()
  }

  expect hoist.drum.trip_cause() == :motor_overheated
  expect hoist.now > 30 * minute
}

// ## Waiting

// A command that holds the hoist up, the wait that follows, and the command that ends it.
const hold_ups: List<(Command, Activity, Command)> = [
  (:set_feed(0), :waiting_for_ore, :set_feed(none)),
  (:set_draw(0), :waiting_for_room, :set_draw(none)),
]

test "a waiting hoist that's stopped stays so when ore or room comes" {
  (cause, wait, cure) = each(hold_ups)
  (stop, stopped) = each((Command.stop, Activity.idle), (Command.emergency_stop, Activity.tripped))
  var hoist = started(1, [cause])
  hoist.run_until(now => now.activity() == wait)
  hoist.obey(stop)
  expect hoist.activity() == stopped

  hoist.obey(cure)
  hoist.run_for(minute)
  expect (hoist.activity(), hoist.flask) == (stopped, 0)
  hoist.restart()
  expect hoist.activity() == :weighing
}

test "a wait changes neither the loads that a seed chooses nor what's spilled" {
  (cause, wait, cure) = each(hold_ups)
  var free = started(each(1, 2))
  var held = copy free
  held.obey(cause)
  held.run_until(now => now.activity() == wait)
  held.run_for(10 * minute)
  held.obey(cure)

  held.run_until(now => now.activity() is :weighing and now.ore.loaded > 350_000)
  free.run_until(now => now.activity() is :weighing and now.ore.loaded > 350_000)
  expect (held.ore, held.weighed) == (free.ore, free.weighed)
}

test "a hoist that's held up in every cycle keeps to its limits, and to the slower rate" {
  (feed, draw) = each((100, 150), (150, 100), (100, 100))
  var hoist = started(3, [:set_feed(feed), :set_draw(draw)]), delivered_early = 0
  while hoist.now < 360 * minute {
    hoist.tick()
    expect hoist.is_within_limits()
    if hoist.now == 180 * minute { delivered_early = hoist.ore.delivered }
  }

  // In the last three hours that's 300 tons, give or take a load.
  expect (hoist.ore.delivered - delivered_early - 300_000).abs() <= 12_000
}

// ## Faults

// A fault, the rising bucket's depth in meters when it begins, and the stop that it causes.
const failures: List<(Fault, Int, drum.Cause)> = [
  (:stuck_drive, 600, :too_fast_to_stop),
  (:runaway_drive, 30, :too_fast_to_stop),
  (:runaway_drive, 600, :overspeed),
  (:stuck_drive, 3, :overwind),
  (:slipping_counter, 500, :marker_mismatch),
  (:slipping_counter, 3, :off_landing),
  (:weak_motor, 1200, :torque_not_proved),
  (:weak_motor, 900, :torque_lost),
]

test "each failure trips for its own cause, and the load arrives once it's repaired" {
  (fault, depth, cause) = each(failures)
  var hoist = lifted_to(depth * meter)
  hoist.obey(:set_fault(fault, true))
  hoist.run_for(2 * minute)
  hoist.obey(:set_fault(fault, false))
  hoist.run_for(minute)
  expect hoist.drum.trip_cause() == cause

  hoist.restart()
  hoist.run_until(now => now.ore.delivered > 11_500)
  expect hoist.ore.spilled < 150
}

test "each failure has the same cause when it's bucket B that's rising" {
  (fault, depth, cause) = each(failures)
  var hoist = lifted_to(600 * meter)
  hoist.run_until(now => now.next_to_load is :a)
  hoist.run_until(now => ropes.paid_out(:b, now.drum.position) <= depth * meter)
  hoist.obey(:set_fault(fault, true))
  hoist.run_for(2 * minute)
  expect hoist.drum.trip_cause() == cause
}

test "a stuck or runaway drive ignores a stop, but not an emergency stop" {
  var hoist = lifted_to(1190 * meter)
  speed = hoist.drum.speed.abs()
  hoist.obey(:set_fault(each(:stuck_drive, :runaway_drive), true))
  hoist.obey(:stop)
  hoist.run_for(2 * second)
  expect hoist.activity() == :stopping and hoist.drum.speed.abs() >= speed

  hoist.obey(:emergency_stop)
  hoist.run_for(3 * second)
  expect hoist.drum.speed == 0 and hoist.drum.trip_cause() == :operator
}

test "a reset puts the counter right and forgets the last marker, but repairs nothing" {
  var hoist = lifted_to(500 * meter)
  hoist.obey(:set_fault(:slipping_counter, true))
  hoist.run_for(minute)
  expect hoist.counter.position - hoist.drum.position > 5 * meter
  expect hoist.counter.last_correction is not none

  hoist.obey(:reset)
  expect hoist.counter.position == hoist.drum.position
  expect hoist.counter.last_correction is none
  expect hoist.faults == [:slipping_counter]
}

test "a weak motor has 8 s to prove itself" {
  var hoist = started(1, [:set_fault(:weak_motor, true)])
  hoist.run_until(now => now.activity() is :proving)
  hoist.run_for(8 * second - 1)
  expect hoist.activity() == :proving
  hoist.tick()
  expect hoist.drum.trip_cause() == :torque_not_proved
}

test "a repaired motor gets its full time to prove itself, even if it's restarted at once" {
  var hoist = lifted_to(1200 * meter)
  hoist.obey(:set_fault(:weak_motor, true))
  hoist.run_until(now => now.activity() is :tripped)
  hoist.obey(:set_fault(:weak_motor, false))
  hoist.restart()
  hoist.run_for(minute)
  expect hoist.activity() == :winding
}

test "without its fan, the motor slows the hoist, trips, and has to cool before a reset" {
  var hoist = lifted_to(600 * meter)
  hoist.obey(:set_fault(:failed_fan, true))
  hoist.run_until(now => not now.is_within_limits())
  expect hoist.drum.trip_cause() == :motor_overheated
  expect hoist.motor.speed_limit() == 4 * meter_per_second

  hoist.run_for(minute)
  expect hoist.obey(:reset) fails :motor_too_hot
  hoist.run_until(now => units.celsius(now.motor.temperature) <= 130)
  hoist.obey(:reset)
  expect hoist.activity() == :idle
}

test "a sticky gate overfills the bucket, and the excess is spilled" {
  var hoist = started(1, [:set_fault(:sticky_gate, true)])
  hoist.run_until(now => now.next_to_load is :b)
  expect hoist.weighed > 14_500
  expect (hoist.ore.aboard.a, hoist.ore.spilled) == (14_000, hoist.weighed - 14_000)
}

test "a counter that's wrong after the last marker trips the hoist, whether it's high or low" {
  var hoist = lifted_to(9 * meter)
  hoist.counter = Counter(hoist.drum.position + each(-3, -1, 1) * meter)
  (ore, flask) = (hoist.ore, hoist.flask)
  hoist.run_for(minute)
  expect hoist.drum.trip_cause() == :off_landing
  expect (hoist.ore, hoist.flask) == (ore, flask)

  hoist.restart()
  hoist.run_until(now => now.next_to_load is :a)
  expect hoist.ore.delivered == ore.aboard.a
  expect hoist.ore.spilled < 150
}

test "whatever callers do, the hoist can be repaired and put back to work" (
  seed: Int,
  steps: [(Command, Pause, Bool)],
) {
  var hoist = Hoist(seed)
  for (command, pause, restarts) in steps {
    if restarts { hoist.try_to_restart() }
    hoist.try_to_obey(command)
    hoist.run_for(pause)
  }

  hoist.repair_and_deliver()
}

test "restarting again and again with a fault doesn't wedge a bucket at the top" {
  var hoist = lifted_to(each(2, 9, 20, 200) * meter)
  hoist.obey(:set_fault(each(:stuck_drive, :runaway_drive), true))
  hoist.obey(:set_fault(:slipping_counter, each(false, true)))
  for _ in 0..100 {
    hoist.run_for(10 * second)
    hoist.try_to_restart()
  }

  hoist.repair_and_deliver()
}
