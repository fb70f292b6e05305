const empty = Payloads {}

fn moving(position: Position, speed: Speed) -> Drum {
  require governed(position, speed) is :released

  Drum { position, speed, brake: :released }
}

// Holds the drum's speed until it trips and stops. Returns where it tripped.
fn Drum.coast(edit self) -> Position {
  while @brake is :released { @turn(-ropes.imbalance(@position, empty), empty) }
  tripped_at = @position
  while @speed != 0 { @turn(0, empty) }
  tripped_at
}

// The imbalance is 211,896 N.
test "the brake stays on until the motor pulls against the imbalance, with some to spare" {
  loaded = Payloads { a: 12_000 }
  var drum = Drum(shaft.station_depth)
  drum.release(each(0, 340_000, -211_896, -243_084), loaded)
  expect drum.brake == :set
  drum.release(-243_085, loaded)
  expect drum.brake == :released
}

test "a dead motor doesn't release the brake when the buckets balance" {
  var drum = Drum(600 * meter)
  drum.release(0, empty)
  expect drum.brake == :set
}

test "either bucket trips about 34 m from the top at full speed, and stops within 24 m" {
  (rising, direction) = each((ore.Bucket.a, -1), (ore.Bucket.b, 1))
  var drum = moving(600 * meter, direction * shaft.full_speed)
  room = headroom(rising, drum.coast())
  expect drum.brake == :tripped(:too_fast_to_stop)
  expect 32 * meter < room < 35 * meter
  expect 23 * meter < room - headroom(rising, drum.position) < 24 * meter
}

test "creeping 2 m past a landing trips, and backing out doesn't" {
  var drum = moving(0, -meter_per_second)
  expect drum.coast() == -2100 * units.millimeter
  expect drum.brake == :tripped(:overwind)

  drum.reset()
  drum.release(120_000, empty)
  while drum.position < 0 and drum.brake is :released { drum.turn(120_000, empty) }
  expect drum.brake == :released
}

test "going a tenth over full speed trips, even in the middle of the shaft" {
  direction = each(1, -1)
  var drum = moving(600 * meter, direction * 132 * meter_per_second / 10)
  drum.turn(0, empty)
  expect drum.brake == :released
  drum.turn(direction * 1000, empty)
  expect drum.brake == :tripped(:overspeed)
}

test "a stop keeps its first cause, and can only be reset at a standstill" {
  var drum = moving(600 * meter, shaft.full_speed)
  drum.trip(:operator)
  drum.trip(:overspeed)
  drum.reset()
  _ = drum.coast()
  drum.release(proving_force(drum.position, empty), empty)
  expect drum.brake == :tripped(:operator)
  drum.reset()
  expect drum.brake == :set
}
