// The whole hoist, and its cycle: weigh a load, prove the motor, wind, and then load and tip.
// It uses no clock, so the same seed and commands always give the same run.
//
// The buckets are named for what happens to them next. While a load is weighed, `next_to_load` is
// empty at the dump, and `next_to_tip` is at the station with its load *waiting to leave*. From
// then until it has all been tipped, that load is *on its way*. Then the buckets swap names. (Only
// the first load is different, since bucket A starts at the station.)
import random
import ./counter { Counter }
import ./drive
import ./drum { Drum }
import ./faults { Fault }
import ./flow { Flow, TonsPerHour }
import ./landings { LoadSetting }
import ./motor { Motor }
import ./ore { Bucket, Ore }
import ./ropes
import ./shaft
import ./stocks { BinSize, Stocks }
import ./units { second }

const proving_ramp = 100_000 / second
const proving_time_limit = 8 * second

pub type Command =
  | start
  | stop
  | emergency_stop
  | reset
  | set_load(LoadSetting)
  | set_feed(TonsPerHour?)
  | set_draw(TonsPerHour?)
  | set_bin_size(BinSize)
  | set_fault(fault: Fault, is_on: Bool)

pub type Refusal = tripped | still_moving | motor_too_hot | bin_too_full

// How far the cycle has got. It's kept through any stop, so that `start` carries on from there.
pub type Stage = weighing | winding | loading

pub type Activity =
  | idle
  | waiting_for_room
  | waiting_for_ore
  | weighing
  | proving
  | winding
  | loading
  | stopping
  | tripped

pub type Hoist {
  pub readonly now: Int = 0,
  pub readonly drum: Drum = Drum(shaft.station_depth),
  pub readonly counter: Counter = Counter(shaft.station_depth),
  pub readonly motor: Motor = Motor(),
  pub readonly ore: Ore = Ore(),
  pub readonly stocks: Stocks = Stocks(),
  pub readonly feed: Flow = Flow(),
  pub readonly draw: Flow = Flow(),
  pub readonly load_setting: LoadSetting = landings.default_load,
  pub readonly faults: List<Fault> = [],
  pub readonly stage: Stage = :weighing,
  pub readonly next_to_load: Bucket = :a,
  pub readonly weighed: Size = 0,  // the weight of this cycle's load
  pub readonly flask: Size = 0,    // the part of it that hasn't been poured
  drift: Int = 0,
  proving_time: Int = 0,
  is_started: Bool = false,
  rng: random.Rng,
}
  // The brake is on while ore is weighed, poured or tipped.
  claim if @drum.brake is :released { @stage is :winding }
  // A load is poured only at the station, and all of it before the next is weighed.
  claim match @stage {
    :weighing => @flask == 0
    :winding => @flask == @weighed
    :loading => @flask <= @weighed
  }
  // A bucket is loaded only at rest, and where it can take its whole load.
  claim if @stage is :loading {
    @drum.speed == 0 and landings.can_load(@next_to_load, @drum.position, @weighed)
  }
  // A bucket descends empty, so no ore is carried over from one load to the next.
  claim @ore.aboard.get(@next_to_load) <= @poured()

  // Every kilogram fed is in the pocket, in the flask or loaded, and every kilogram delivered is in
  // the bin or drawn.
  claim @stocks.fed == @stocks.pocket + @flask + @ore.loaded
  claim @ore.delivered == @stocks.bin + @stocks.drawn
  // Once a load is on its way, the bin has room for all of it.
  claim if @stage is not :weighing {
    @ore.aboard.get(@next_to_load.partner()) <= @stocks.room_in_bin()
  }

  // The brake releases only while the motor is really holding what's on the ropes.
  claim every method {
    if @drum.brake is :released and old @drum.brake is not :released {
      drum.holds(@motor.force, @imbalance())
    }
  }
  // No ore is poured or tipped with a bucket out of its landing's reach, even as the ropes stretch.
  claim every method {
    if @ore != old @ore {
      landings.are_in_reach(old @next_to_load, old @drum.position, (old @ore).aboard)
        and landings.are_in_reach(old @next_to_load, @drum.position, @ore.aboard)
    }
  }
  // Only a sticky gate weighs out more than a bucket holds.
  claim every method {
    if @flask > old @flask and not (old @faults).has(:sticky_gate) { @flask <= 14_000 }
  }
  claim every method except [obey, reset] {
    if old @drum.brake is :tripped(_) { @drum.brake == old @drum.brake }
  }
  // The bin's size lasts until a caller sets another.
  claim every method except [obey, set_bin_size] { @stocks.bin_size == old @stocks.bin_size }

// How much of the load at the station has been poured.
pub spec fn Hoist.poured(self) -> Int {
  if @stage is :loading { @weighed - @flask } else { 0 }
}

pub fn Hoist.new(seed: Int) -> Hoist { Hoist { rng: random.new(seed) } }

fn Hoist.next_to_tip(self) -> Bucket { @next_to_load.partner() }

fn Hoist.kg_waiting_to_leave(self) -> Int {
  if @stage is :weighing { @ore.aboard.get(@next_to_tip()) } else { 0 }
}

fn Hoist.kg_on_its_way(self) -> Int {
  if @stage is :weighing { 0 } else { @ore.aboard.get(@next_to_tip()) }
}

pub fn Hoist.depth(self, bucket: Bucket) -> Int { ropes.depth(bucket, @drum.position, @ore.aboard) }

pub fn Hoist.imbalance(self) -> Int { ropes.imbalance(@drum.position, @ore.aboard) }

// The lower of the limits for the two buckets' depths.
pub fn Hoist.depth_limit(self) -> Int {
  min(shaft.speed_limit(@depth(:a)), shaft.speed_limit(@depth(:b)))
}

pub fn Hoist.activity(self) -> Activity {
  // It waits only when it would weigh, and something really is short. Room comes before ore.
  spec would_weigh = @is_started and @drum.brake is :set and @stage is :weighing
  spec has_room = @stocks.bin + @ore.aboard.a + @ore.aboard.b <= @stocks.bin_size
  spec has_ore = @stocks.pocket >= @load_setting
  claim (result is :waiting_for_room) == (would_weigh and not has_room)
  claim (result is :waiting_for_ore) == (would_weigh and has_room and not has_ore)
  claim (result is :weighing) == (would_weigh and has_room and has_ore)

  match (@drum.brake, @is_started, @stage) {
    (:tripped(_), _, _) => :tripped
    (:released, true, _) => :winding
    (:released, false, _) => :stopping
    (:set, false, _) => :idle
    (:set, true, :weighing) if @stocks.room_in_bin() < @kg_waiting_to_leave() => :waiting_for_room
    (:set, true, :weighing) if @stocks.pocket < @load_setting => :waiting_for_ore
    (:set, true, :weighing) => :weighing
    (:set, true, :winding) => :proving
    (:set, true, :loading) => :loading
  }
}

// ## Commands

pub fn Hoist.obey(edit self, command: Command) fails Refusal {
  // No command releases the brake, and only a reset at a standstill clears an emergency stop.
  claim if @drum.brake is :released { old @drum.brake is :released }
  claim if old @drum.brake is :tripped(_) and @drum.brake != old @drum.brake {
    command is :reset and @drum.speed == 0 and @activity() is :idle
  }

  // Only time moves the buckets or the ore, or cools the motor. So a command can't make the
  // standstill that it needs.
  claim @drum.position == old @drum.position and @drum.speed == old @drum.speed
  claim @ore == old @ore and @flask == old @flask and @motor == old @motor
  claim @stocks.fed == old @stocks.fed and @stocks.pocket == old @stocks.pocket
  claim @stocks.bin == old @stocks.bin and @stocks.drawn == old @stocks.drawn

  // The bin has the size that was last accepted.
  claim @stocks.bin_size
    == if succeeds and command is :set_bin_size(size) { size } else { old @stocks.bin_size }

  // Setting it changes nothing else, so it can't restart an idle or tripped hoist.
  claim if command is :set_bin_size(_) { identical(self, Hoist { ..old self, stocks: @stocks }) }

  // An emergency stop is never refused.
  claim if command is :emergency_stop { succeeds and @drum.brake is :tripped(_) }

  // At a standstill, only a motor that has overheated can prevent a reset.
  claim if command is :reset and old @drum.speed == 0 {
    @drum.brake is not :tripped(_) or @motor.is_overheated
  }

  // A reset is told that the motor is too hot only if it is.
  claim if fails :motor_too_hot { @motor.is_overheated }

  // A reset does nothing to a hoist that hasn't tripped.
  claim if command is :reset and old @drum.brake is not :tripped(_) { identical(self, old self) }

  // A size is refused just when it wouldn't hold the ore that's in the bin or on its way there.
  spec has_set_off = old @stage is :winding | :loading
  spec next_to_tip = (old @next_to_load).partner()
  spec on_its_way = if has_set_off { (old @ore).aboard.get(next_to_tip) } else { 0 }
  claim if command is :set_bin_size(size) {
    fails == (size < old @stocks.bin + on_its_way)
  } else if fails {
    old @drum.brake is :tripped(_) and command is :start | :reset
  }

  claim if fails { identical(self, old self) }

  match command {
    :start => {
      if @drum.brake is :tripped(_) { fail Refusal.tripped }
      @is_started = true
    }
    :stop => @is_started = false
    :emergency_stop => @drum.trip(:operator)
    :reset => @reset()
    :set_load(kg) => @load_setting = kg
    :set_feed(rate) => @feed.rate = rate
    :set_draw(rate) => @draw.rate = rate
    :set_bin_size(size) => @set_bin_size(size)
    :set_fault(fault, true) => _ = @faults.push_unique(fault)
    :set_fault(fault, false) => @faults.retain(other => other != fault)
  }
}

fn Hoist.reset(edit self) {
  if @drum.brake is not :tripped(_) { return }
  if @drum.speed != 0 { fail Refusal.still_moving }
  if @motor.is_overheated { fail Refusal.motor_too_hot }

  @drum.reset()
  @is_started = false
  @proving_time = 0

  // A wrong count may be what caused the stop, so it's set again from the governor's dial.
  @counter = Counter(@drum.position)
}

// The hoist waits for room only at the station, so a load that has set off keeps the room it had.
fn Hoist.set_bin_size(edit self, size: BinSize) {
  if size < @stocks.bin + @kg_on_its_way() { fail Refusal.bin_too_full }

  @stocks.resize_bin(size)
}

// ## Time

pub fn Hoist.tick(edit self) {
  claim if old @drum.brake is :set { @drum.position == old @drum.position }

  // The buckets aren't kept inside the shaft by stopping them dead.
  claim (@drum.speed - old @drum.speed).abs() < units.meter_per_second

  // A motor that has become too weak for the imbalance isn't left to hold it, on either side.
  claim if old @drum.brake is :released and @drum.brake is :released and @faults.has(:weak_motor) {
    -motor.weakened_force < (old self).imbalance() < motor.weakened_force
  }

  // Ore is never poured or tipped while the buckets are moving, or during an emergency stop.
  claim if @ore != old @ore { old @drum.brake is :set and @drum.speed == 0 }

  // An emergency stop stays latched, and brings the buckets to rest.
  claim if old @drum.brake is :tripped(_) {
    @drum.brake == old @drum.brake
      and (@drum.speed == 0 or @drum.speed.abs() < (old @drum.speed).abs())
  }

  // Whatever the bin holds, all that's tipped is delivered.
  spec next_to_tip = (old @next_to_load).partner()
  claim @ore.delivered + @ore.aboard.get(next_to_tip)
    == old @ore.delivered + (old @ore).aboard.get(next_to_tip)

  // The buckets swap names just as a loading ends, with the whole load poured.
  claim if old @stage is :loading and @stage is not :loading {
    @next_to_load == next_to_tip
      and @stage is :weighing
      and @ore.loaded - old @ore.loaded == old @weighed - (old self).poured()
  } else {
    @next_to_load == old @next_to_load
      and @ore.loaded - old @ore.loaded == @poured() - (old self).poured()
  }

  // A stop for `off_landing` keeps the loads, and leaves the wind to be finished. It takes a
  // counter that's over 4 cm out.
  claim if @drum.brake == :tripped(:off_landing) and old @drum.brake is not :tripped(_) {
    @ore == old @ore
      and @flask == old @flask
      and @stage is :winding
      and (@counter.position - @drum.position).abs() > 40 * units.millimeter
  }

  // A waiting hoist rests, and uses none of the seed's numbers. It needs no command to carry on.
  claim if (old self).activity() is :waiting_for_room | :waiting_for_ore {
    @drum.brake is not :released
      and @motor.force == 0
      and identical(@rng, old @rng)
      and @ore == old @ore
      and @stage is :weighing
      and @is_started
  }

  claim if (old self).activity() is :weighing { @stage is :winding and @flask > 0 }

  // Neither ore nor room restarts an idle hoist.
  claim if (old self).activity() is :idle { @activity() is :idle | :tripped }

  @now += 1
  @proving_time = if @activity() is :proving { @proving_time + 1 } else { 0 }
  @run_motor()
  match @activity() {
    :idle | :waiting_for_room | :waiting_for_ore => {}
    :weighing => @weigh()
    :proving => @prove_torque()
    :winding | :stopping | :tripped => @wind()
    :loading => @load_and_tip()
  }

  if @motor.is_overheated { @drum.trip(:motor_overheated) }
  @stocks.feed_and_draw(edit @feed, edit @draw)
}

fn Hoist.run_motor(edit self) {
  strength = if @faults.has(:weak_motor) { motor.weakened_force } else { motor.peak_force }
  if @drum.brake is :released and strength <= @imbalance().abs() { @drum.trip(:torque_lost) }

  demand = match @activity() {
    :idle | :waiting_for_room | :waiting_for_ore | :weighing | :loading | :tripped => 0
    :proving => @proving_demand()
    :winding => @drive_demand(
      drive.speed_demand(@counter.position, @target(), @drum.speed, @motor.speed_limit())
    )
    :stopping => @drive_demand(0)
  }

  @motor.run(demand.clamp(-strength, strength), @drum.speed, has_fan: not @faults.has(:failed_fan))
}

// The force builds up against the brake.
fn Hoist.proving_demand(self) -> Int {
  shortfall = drum.proving_force(@drum.position, @ore.aboard) - @motor.force
  @motor.force + shortfall.clamp(-proving_ramp, proving_ramp)
}

fn Hoist.drive_demand(self, speed: Int) -> Int {
  if @faults.has(:runaway_drive) and @drum.speed != 0 {
    return @drum.speed.sign() * motor.peak_force
  }

  is_slowing = (speed - @drum.speed) * @drum.speed < 0
  obeyed = if @faults.has(:stuck_drive) and is_slowing { @drum.speed } else { speed }
  drive.force_demand(obeyed, @drum.speed, @drum.position, @ore.aboard)
}

fn Hoist.target(self) -> Int { landings.loading_position(@next_to_load, @weighed) }

fn Hoist.weigh(edit self) {
  proved require @activity() is :weighing

  is_sticky = @faults.has(:sticky_gate)
  @weighed = landings.weigh_load(@load_setting, is_sticky, @stocks.pocket, edit @rng)
  @stocks.take_from_pocket(@weighed)
  @flask = @weighed
  @drift = @rng.between(-counter.max_healthy_drift, counter.max_healthy_drift)
  @stage = :winding
}

fn Hoist.prove_torque(edit self) {
  proved require @stage is :winding

  @drum.release(@motor.force, @ore.aboard)
  if @drum.brake is :set and @proving_time >= proving_time_limit { @drum.trip(:torque_not_proved) }
}

// The brake sets once the counter says that the wind is over, or once a `stop` has slowed the drum.
fn Hoist.wind(edit self) {
  proved require @drum.brake is not :set

  depth_before = @depth(:a)
  @drum.turn(@motor.force, @ore.aboard)
  @update_counter(depth_before)

  has_arrived = drive.has_arrived(@counter.position, @target())
  if has_arrived or not @is_started { @drum.park() }
  if has_arrived and @drum.brake is :set { @judge_landing() }
}

// Counts this tick's travel, and corrects the count if bucket A has passed a marker since it was at
// `depth_before`.
fn Hoist.update_counter(edit self, depth_before: Int) {
  drift = if @faults.has(:slipping_counter) { counter.slipping_drift } else { @drift }
  @counter.count(@drum.speed, drift)
  if counter.marker_between(depth_before, @depth(:a)) is some(marker) {
    if not @counter.correct(marker, @drum.position) { @drum.trip(:marker_mismatch) }
  }
}

// The counter may have slipped since the last marker, so this goes by where the bucket really is.
fn Hoist.judge_landing(edit self) {
  proved require @stage is :winding and @drum.brake is :set

  if landings.can_load(@next_to_load, @drum.position, @weighed) {
    @stage = :loading
  } else {
    @drum.trip(:off_landing)
  }
}

fn Hoist.load_and_tip(edit self) {
  proved require @stage is :loading

  delivered_before = @ore.delivered
  landings.transfer(edit @ore, edit @flask, @next_to_load, edit @rng)
  @stocks.add_to_bin(@ore.delivered - delivered_before)

  if @flask == 0 and @kg_on_its_way() == 0 {
    @next_to_load = @next_to_tip()
    @stage = :weighing
  }
}
