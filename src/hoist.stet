// The whole hoist, and its cycle: weigh a load, prove the motor, wind, and then load and tip.
// It uses no clock, so the same seed and commands always give the same run.
import random
import ./counter { Counter }
import ./drive
import ./drum { Drum }
import ./landings { LoadSetting }
import ./motor { Motor }
import ./ore { Bucket, Ore }
import ./ropes
import ./shaft
import ./units { second }

const proving_ramp = 100_000 / second

pub type Command = start | stop | emergency_stop | reset | set_load(LoadSetting)
pub type Refusal = tripped | still_moving

// How far the cycle has got. It's kept through any stop, so that `start` carries on from there.
pub type Stage = weighing | winding | loading

pub type Activity = idle | weighing | proving | winding | loading | stopping | tripped

pub type Hoist {
  pub readonly now: Int = 0,
  pub readonly drum: Drum = Drum(shaft.station_depth),
  pub readonly counter: Counter = Counter(shaft.station_depth),
  pub readonly motor: Motor = Motor(),
  pub readonly ore: Ore = Ore(),
  pub readonly load_setting: LoadSetting = landings.default_load,
  pub readonly stage: Stage = :weighing,
  pub readonly next_to_load: Bucket = :a,
  pub readonly weighed: Size = 0,  // the weight of this cycle's load
  flask: Size = 0,                 // the part of it that hasn't been poured
  drift: Int = 0,
  is_started: Bool = false,
  rng: random.Rng,
}

pub fn Hoist.new(seed: Int) -> Hoist { Hoist { rng: random.new(seed) } }

pub fn Hoist.depth(self, bucket: Bucket) -> Int { ropes.depth(bucket, @drum.position, @ore.aboard) }

pub fn Hoist.imbalance(self) -> Int { ropes.imbalance(@drum.position, @ore.aboard) }

// The lower of the limits for the two buckets' depths.
pub fn Hoist.depth_limit(self) -> Int {
  min(shaft.speed_limit(@depth(:a)), shaft.speed_limit(@depth(:b)))
}

pub fn Hoist.activity(self) -> Activity { activity_for(@drum.brake, @is_started, @stage) }

table activity_for(brake: drum.Brake, is_started: Bool, stage: Stage) -> Activity {
  :tripped(_) | _     | _         => :tripped
  :released   | true  | _         => :winding
  :released   | false | _         => :stopping
  :set        | false | _         => :idle
  :set        | true  | :weighing => :weighing
  :set        | true  | :winding  => :proving
  :set        | true  | :loading  => :loading
}

// ## Commands

pub fn Hoist.obey(edit self, command: Command) fails Refusal {
  // No command releases the brake, and only a reset at a standstill clears an emergency stop.
  claim if @drum.brake is :released { old @drum.brake is :released }
  claim if old @drum.brake is :tripped(_) and @drum.brake != old @drum.brake {
    command is :reset and @drum.speed == 0 and @activity() is :idle
  }

  claim if fails { identical(self, old self) }

  match command {
    :start => {
      if @drum.brake is :tripped(_) { fail Refusal.tripped }
      @is_started = true
    }
    :stop => @is_started = false
    :emergency_stop => @drum.trip(:operator)
    :reset => @reset()
    :set_load(kg) => @load_setting = kg
  }
}

fn Hoist.reset(edit self) {
  if @drum.brake is not :tripped(_) { return }
  if @drum.speed != 0 { fail Refusal.still_moving }

  @drum.reset()
  @is_started = false

  // A wrong count may be what caused the stop, so it's set again from the governor's dial.
  @counter = Counter(@drum.position)
}

// ## Time

pub fn Hoist.tick(edit self) {
  // The brake releases only while the motor is really holding what's on the ropes.
  claim if @drum.brake is :released and old @drum.brake is not :released {
    drum.holds(@motor.force, @imbalance())
  }

  claim if old @drum.brake is :set { @drum.position == old @drum.position }
  claim if old @drum.brake is :tripped(_) { @drum.brake == old @drum.brake }

  @now += 1
  @run_motor()
  match @activity() {
    :idle => {}
    :weighing => @weigh()
    :proving => @drum.release(@motor.force, @ore.aboard)
    :winding | :stopping | :tripped => @wind()
    :loading => @load_and_tip()
  }

  if @motor.is_overheated() { @drum.trip(:motor_overheated) }
}

fn Hoist.run_motor(edit self) {
  demand = match @activity() {
    :idle | :weighing | :loading | :tripped => 0
    :proving => @proving_demand()
    :winding => @drive_demand(
      drive.speed_demand(@counter.position, @target(), @drum.speed, @motor.speed_limit())
    )
    :stopping => @drive_demand(0)
  }

  @motor.run(demand.clamp(-motor.peak_force, motor.peak_force), @drum.speed, has_fan: true)
}

// The force builds up against the brake.
fn Hoist.proving_demand(self) -> Int {
  shortfall = drum.proving_force(@drum.position, @ore.aboard) - @motor.force
  @motor.force + shortfall.clamp(-proving_ramp, proving_ramp)
}

fn Hoist.drive_demand(self, speed: Int) -> Int {
  drive.force_demand(speed, @drum.speed, @drum.position, @ore.aboard)
}

fn Hoist.target(self) -> Int { landings.loading_position(@next_to_load, @weighed) }

fn Hoist.weigh(edit self) {
  @weighed = landings.weigh_load(@load_setting, edit @rng)
  @flask = @weighed
  @drift = @rng.between(-counter.max_healthy_drift, counter.max_healthy_drift)
  @stage = :winding
}

fn Hoist.wind(edit self) {
  depth_before = @depth(:a)
  @drum.turn(@motor.force, @ore.aboard)
  @counter.count(@drum.speed, @drift)
  if counter.marker_between(depth_before, @depth(:a)) is some(marker) {
    if not @counter.correct(marker, @drum.position) { @drum.trip(:marker_mismatch) }
  }

  has_arrived = drive.has_arrived(@counter.position, @target())
  if has_arrived or not @is_started { @drum.park() }
  if has_arrived and @drum.brake is :set { @stage = :loading }
}

fn Hoist.load_and_tip(edit self) {
  landings.transfer(edit @ore, edit @flask, @next_to_load, @drum.position, edit @rng)
  upper = @next_to_load.partner()
  if @flask == 0 and @ore.aboard.get(upper) == 0 {
    @next_to_load = upper
    @stage = :weighing
  }
}
