// The drum, its brake and its governor, whose rules hold whatever the drive asks for. The governor
// is geared to the drum, so it doesn't rely on the position counter. It trips for speed and for an
// overwind, and hoist.stet trips for the other causes.
import json { Json }
import ./motor { Force }
import ./ore { Payloads }
import ./ropes { Position }
import ./shaft
import ./units { meter, meter_per_second, meter_per_second_squared }

// Why an emergency stop happened. README.md explains each.
pub type Cause =
  | too_fast_to_stop
  | overspeed
  | overwind
  | torque_not_proved
  | torque_lost
  | marker_mismatch
  | off_landing
  | motor_overheated
  | operator

pub Cause is Json

pub type Brake = set | released | tripped(Cause)

pub type Speed = Int where -14 * meter_per_second <= it <= 14 * meter_per_second

// The brake is regulated, so it gives this deceleration with any load.
const brake_deceleration = 3 * meter_per_second_squared

// The governor counts on less than that, and allows for one more tick of the most that the motor
// and gravity can do together.
const assumed_deceleration = 5 * meter_per_second_squared / 2
const worst_acceleration = 8 * meter_per_second_squared

const overspeed = shaft.full_speed * 110 / 100
const overwind = 2 * meter
const parking_speed = meter_per_second / 50

pub type Drum {
  pub readonly position: Position,
  pub readonly speed: Speed = 0,
  pub readonly brake: Brake = :set,
}
  // Each bucket can always be stopped before it reaches the top of the shaft.
  claim can_stop(-@speed, headroom(:a, @position)) and can_stop(@speed, headroom(:b, @position))
  // The brake is never left off while a bucket is going too fast.
  claim if @brake is :released {
    not is_too_fast(@position, @speed) and @speed.abs() <= overspeed
  }
  claim if @brake is :set { @speed == 0 }

  claim every method except [release] {
    if @brake is :released { old @brake is :released }
  }
  claim every method except [reset] {
    if old @brake is :tripped(_) { @brake == old @brake }
  }
  claim every method except [turn] { @position == old @position }

  // The brake can't go on at over 2 cm/s without latching a stop.
  claim every method {
    if @brake is :set { (old @speed).abs() <= meter_per_second * 2 / 100 }
  }

spec fn can_stop(rising_speed: Int, room: Int) -> Bool {
  rising_speed <= 0 or rising_speed * rising_speed <= 2 * brake_deceleration * room
}

pub fn Drum.new(position: Position) -> Drum { Drum { position } }

pub fn Drum.trip_cause(self) -> Cause? {
  if @brake is :tripped(cause) { cause } else { none }
}

// ## The governor

fn headroom(bucket: ore.Bucket, position: Position) -> Int {
  // The bucket's partner has more shaft left below it, even on a stretched rope. So the governor
  // only has to watch the one that's rising.
  claim every payloads: Payloads {
    result < shaft.bottom - ropes.depth(bucket.partner(), position, payloads)
  }

  ropes.paid_out(bucket, position) - shaft.top
}

fn needs_more_room(rising_speed: Speed, room: Int) -> Bool {
  worst = rising_speed + worst_acceleration
  worst > 0 and worst * worst > 2 * assumed_deceleration * (room - worst)
}

fn is_too_fast(position: Position, speed: Speed) -> Bool {
  needs_more_room(-speed, headroom(:a, position)) or needs_more_room(speed, headroom(:b, position))
}

// Backing out of an overwind is allowed.
fn is_overwinding(position: Position, speed: Speed) -> Bool {
  speed != 0 and ropes.paid_out(if speed < 0 { :a } else { :b }, position) < -overwind
}

// What the governor does with a brake that would otherwise be off.
fn governed(position: Position, speed: Speed) -> Brake {
  if is_too_fast(position, speed) { return :tripped(:too_fast_to_stop) }
  if speed.abs() > overspeed { return :tripped(:overspeed) }
  if is_overwinding(position, speed) { return :tripped(:overwind) }
  :released
}

// ## The brake

// The force that the motor has to show against the brake. It's a tenth over the imbalance, and 10
// kN more, so that a dead motor can't pass when the buckets happen to balance.
pub fn proving_force(position: Position, payloads: Payloads) -> Force {
  imbalance = ropes.imbalance(position, payloads)
  needed = imbalance.abs() * 110 / 100 + 10_000
  if imbalance > 0 { -needed } else { needed }
}

pub spec fn holds(force: Int, imbalance: Int) -> Bool {
  if imbalance > 0 { force < -imbalance } else { force > -imbalance }
}

// Releases the brake, if the motor's force proves that it can take the load.
pub fn Drum.release(edit self, force: Force, payloads: Payloads) {
  claim if @brake is :released and old @brake is not :released {
    old @brake is :set and holds(force, ropes.imbalance(@position, payloads))
  }

  needed = proving_force(@position, payloads)
  is_proved = if needed < 0 { force <= needed } else { force >= needed }
  if @brake is :set and is_proved { @brake = governed(@position, @speed) }
}

// Sets the brake, if the drum has all but stopped.
pub fn Drum.park(edit self) {
  if @brake is :released and @speed.abs() <= parking_speed {
    @speed = 0
    @brake = :set
  }
}

// Begins an emergency stop. One that's already latched keeps its cause.
pub fn Drum.trip(edit self, cause: Cause) {
  claim if old @brake is not :tripped(_) { @brake == :tripped(cause) }

  if @brake is not :tripped(_) { @brake = :tripped(cause) }
}

// Clears an emergency stop, if the drum has stopped. The brake stays on.
pub fn Drum.reset(edit self) {
  claim @brake == if old @brake is :tripped(_) and @speed == 0 { Brake.set } else { old @brake }

  if @brake is :tripped(_) and @speed == 0 { @brake = :set }
}

// ## Motion

// Moves the drum for one tick.
pub fn Drum.turn(edit self, force: Force, payloads: Payloads) {
  // No position or speed is ever out of range, so nothing but the brake has to stop a bucket.
  claim never panics
  claim @position == old @position + @speed
  claim (@speed - old @speed).abs() <= worst_acceleration

  // A bucket that's going too fast trips a stop, which says so.
  claim if old @brake is :released and is_too_fast(@position, @speed) {
    @brake == :tripped(:too_fast_to_stop)
  }

  // An emergency stop slows the drum to a standstill, whatever the motor does.
  claim if old @brake is :tripped(_) {
    @speed.abs() == max((old @speed).abs() - brake_deceleration, 0)
  }

  match @brake {
    :set => {}
    :tripped(_) => {
      @speed -= @speed.clamp(-brake_deceleration, brake_deceleration)
      @position += @speed
    }
    :released => {
      @speed += acceleration(force, @position, payloads)
      @position += @speed
      @brake = governed(@position, @speed)
    }
  }
}

fn acceleration(force: Force, position: Position, payloads: Payloads) -> Int {
  claim -worst_acceleration <= result <= worst_acceleration

  net_force = force + ropes.imbalance(position, payloads)
  net_force * meter_per_second_squared / ropes.moving_mass(payloads)
}
