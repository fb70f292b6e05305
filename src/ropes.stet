// The two ropes, which wind on the drum in opposite directions.
//
// The drum's *position* is the depth of bucket A when it's empty. A positive speed or force lowers
// A and raises B.
import ./ore { Bucket, Payload, Payloads }
import ./shaft { station_depth }
import ./units { meter }

pub type Position = Int where shaft.top <= it <= station_depth - shaft.top

const rope_kg_per_meter = 8
const rope_above_dump = 50 * meter

// The steel's modulus times its cross section, in newtons.
const stiffness = 130_000_000

// Both buckets, both ropes, and the drum and the motor as they're felt at the rope.
const empty_moving_mass = 76_000

// The depth at which a bucket hangs when it's empty.
pub fn paid_out(bucket: Bucket, position: Int) -> Int {
  match bucket {
    :a => position
    :b => station_depth - position
  }
}

// The position at which a bucket hangs at this depth when it's empty.
pub fn position_for(bucket: Bucket, empty_depth: Int) -> Int {
  claim paid_out(bucket, result) == empty_depth

  paid_out(bucket, empty_depth)
}

fn weight(kg: Int) -> Int { kg * 981 / 100 }

// How far a payload pulls its bucket below the depth at which it would hang empty.
pub fn stretch(empty_depth: Int, payload: Payload) -> Int {
  weight(payload) * (rope_above_dump + empty_depth) / stiffness
}

pub fn depth(bucket: Bucket, position: Position, payloads: Payloads) -> Int {
  // Wherever the drum can be, and whatever they carry, both buckets are inside the shaft.
  claim shaft.top <= result < shaft.bottom

  empty_depth = paid_out(bucket, position)
  empty_depth + stretch(empty_depth, payloads.get(bucket))
}

// The force with which gravity turns the drum. The buckets cancel out, but ore and rope don't.
pub fn imbalance(position: Position, payloads: Payloads) -> Int {
  extra_rope = paid_out(:a, position) - paid_out(:b, position)
  weight(payloads.a - payloads.b + extra_rope * rope_kg_per_meter / meter)
}

pub fn moving_mass(payloads: Payloads) -> Int { empty_moving_mass + payloads.a + payloads.b }
