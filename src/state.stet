// The one simulation that all callers share, and the clock that drives it.
import shared_state { SharedState }
import tasks
import ./hoist { Command, Hoist }
import ./units { second }

pub shared port Shared = SharedState<State>

// Other callers wait while time advances, so it goes at most an hour at a time.
pub const max_step = 3600 * second
pub type Step = Int where 0 <= it <= max_step

// Simulated seconds for each real one.
pub type Rate = Int where 0 <= it <= 10_000

const tick_length: Duration = 1s / second

pub type State { pub readonly hoist: Hoist }

pub fn State.new(seed: Int) -> State { State { hoist: Hoist(seed) } }

pub fn new(seed: Int) -> SharedState<State> { shared_state.new(State(seed)) }

pub fn State.obey(edit self, command: Command) { @hoist.obey(command) }

pub fn State.advance(edit self, ticks: Step) {
  for _ in 0..ticks { @hoist.tick() }
}

// Advances the simulation until the server stops. Ticks that are late are made up.
pub fn keep_time(rate: Rate) {
  if rate == 0 { return }

  began = Clock.monotonic()
  var done = 0
  while tasks.sleep(tick_length / 2) is :woke {
    due = (Clock.monotonic() - began) * rate / tick_length
    step: Step = min(due - done, max_step)
    shared_state.change(Shared, (state, _) => state.advance(step))
    done += step
  }
}
