// The one simulation that all callers share, and the clock that drives it.
import shared_state { SharedState, Visitor }
import tasks
import ./accounts
import ./hoist { Command, Hoist }
import ./logbook { Logbook }
import ./units { second }

pub shared port Shared = SharedState<State>

// Other callers wait while time advances, so it goes at most an hour at a time.
pub const max_step = 3600 * second
pub type Step = Int where 0 <= it <= max_step

// Simulated seconds for each real one.
pub type Rate = Int where 0 <= it <= 10_000

const tick_length: Duration = 1s / second

pub type State { pub readonly hoist: Hoist, pub readonly logbook: Logbook = Logbook() }
  claim accounts.ore_adds_up(@hoist, @logbook)
  claim accounts.loads_are_possible(@hoist, @logbook)
  claim accounts.time_adds_up(@hoist, @logbook)
  claim accounts.times_cover_the_run(@hoist, @logbook)
  claim accounts.waits_add_up(@logbook)
  claim accounts.cycles_follow_on(@logbook)

  // The first load finds the pocket full, so there's no wait before the first cycle begins.
  claim if @logbook.current is none and @hoist.stage is :weighing {
    @hoist.stocks.pocket == 200_000
  }

  // A stop that's latched is the last in the log, which gives the same cause as the brake.
  claim if @hoist.drum.brake is :tripped(cause) {
    @logbook.trips.entries.last() is some(trip) and trip.cause == cause
  }

  // An overheated motor is never put back to work, whatever stopped the hoist.
  claim if @hoist.motor.is_overheated { @hoist.drum.brake is :tripped(_) }

  // Only a caller's command can clear a stop.
  claim every method except [obey] {
    if old @hoist.drum.brake is :tripped(_) { @hoist.drum.brake == old @hoist.drum.brake }
  }

  claim every method { logs_each_trip(old self, self) }
  // What has been logged is never changed.
  claim every method {
    (old @logbook).trips.entries.is_prefix_of(@logbook.trips.entries)
  }
  claim every method {
    (old @logbook).cycles.entries.is_prefix_of(@logbook.cycles.entries)
  }

fn State.visit_tables(edit self, edit visitor: Visitor) { @logbook.visit_tables(edit visitor) }

pub fn State.new(seed: Int) -> State { State { hoist: Hoist(seed) } }

pub fn new(seed: Int) -> SharedState<State> { shared_state.new(State(seed), State.visit_tables) }

// The log of emergency stops grows by one when the brake trips, and at no other time.
spec fn logs_each_trip(before: State, after: State) -> Bool {
  has_tripped = before.hoist.drum.brake is not :tripped(_) and after.hoist.drum.brake is :tripped(_)
  after.logbook.trips.total == before.logbook.trips.total + if has_tripped { 1 } else { 0 }
}

// A stop that has just been logged says when it happened, and where and how fast the buckets were.
spec fn describes_new_trip(before: State, after: State) -> Bool {
  trip = after.logbook.trips.entries.get(before.logbook.trips.total) else return true
  trip.at == after.hoist.now
    and trip.depth_a == after.hoist.depth(:a)
    and trip.depth_b == after.hoist.depth(:b)
    and trip.speed == after.hoist.drum.speed
}

pub fn State.obey(edit self, command: Command) {
  claim describes_new_trip(old self, self)
  claim if command is :emergency_stop { succeeds and @hoist.drum.brake is :tripped(_) }
  claim if old @hoist.drum.brake is :tripped(_) and @hoist.drum.brake != old @hoist.drum.brake {
    command is :reset and @hoist.drum.speed == 0 and @hoist.activity() is :idle
  }

  claim if fails { identical(self, old self) }

  before = @hoist
  @hoist.obey(command)
  @logbook.record_trip(before, @hoist)
}

fn State.tick(edit self) {
  claim describes_new_trip(old self, self)

  before = @hoist
  @hoist.tick()
  @logbook.record_trip(before, @hoist)
  @logbook.record_tick(before, @hoist)

  // The spillage adds up because the other kilograms do.
  proof accounts.spillage_is_the_rest(@logbook.cycles.entries)
}

pub fn State.advance(edit self, ticks: Step) {
  claim @hoist.now == old @hoist.now + ticks

  for done in 0..ticks {
    invariant @hoist.now == old @hoist.now + done

    // A stop stays latched, so however long the step is, there's at most one.
    invariant if old @hoist.drum.brake is :tripped(_) { @hoist.drum.brake == old @hoist.drum.brake }

    @tick()
  }
}

// Advances the simulation until the server stops. Ticks that are late are made up.
pub fn keep_time(rate: Rate) {
  if rate == 0 { return }

  began = Clock.monotonic()
  var done = 0
  while tasks.sleep(tick_length / 2) is :woke {
    due = ticks_in(Clock.monotonic() - began, rate)
    step: Step = min(due - done, max_step)
    shared_state.change(Shared, (state, _) => state.advance(step))
    done += step
  }
}

// `real_time * rate` may be too long for a Duration, which would clamp it.
fn ticks_in(real_time: Duration, rate: Rate) -> Int {
  real_time.micros().mul_div(rate, tick_length.micros(), :floor)
    else panic("a tick takes over a microsecond at any rate")
}
