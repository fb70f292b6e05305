// The ore that has been poured, which is aboard, delivered or spilled. Only this module can change
// those counts, and it can't lose a kilogram. The pocket and the bin are in stocks.stet, and the
// flask is in hoist.stet.

pub const bucket_capacity = 14_000

pub type Payload = Int where 0 <= it <= bucket_capacity
pub type Bucket = a | b

pub fn Bucket.partner(self) -> Bucket {
  match self {
    :a => :b
    :b => :a
  }
}

pub data Payloads { a: Payload = 0, b: Payload = 0 }

pub fn Payloads.get(self, bucket: Bucket) -> Payload {
  match bucket {
    :a => @a
    :b => @b
  }
}

fn Payloads.set(edit self, bucket: Bucket, kg: Payload) {
  match bucket {
    :a => @a = kg
    :b => @b = kg
  }
}

pub type Ore {
  pub readonly loaded: Int = 0,
  pub readonly aboard: Payloads = Payloads {},
  pub readonly delivered: Int = 0,
  pub readonly spilled: Int = 0,
}
  // Every kilogram loaded is counted as aboard, delivered or spilled.
  claim @loaded == @aboard.a + @aboard.b + @delivered + @spilled
  claim @delivered >= 0 and @spilled >= 0
  // A total that the office has seen is never taken back.
  claim every method {
    @loaded >= old @loaded and @delivered >= old @delivered and @spilled >= old @spilled
  }

pub fn Ore.new() -> Ore { Ore {} }

// Pours `kg` down the chute, of which `missed` falls past the bucket. What doesn't fit spills too.
pub fn Ore.pour(edit self, bucket: Bucket, kg: Int, missed: Int) {
  require 0 <= missed <= kg
  claim @loaded == old @loaded + kg and @delivered == old @delivered
  claim @aboard.get(bucket) == min((old @aboard).get(bucket) + kg - missed, bucket_capacity)
  claim @aboard.get(bucket.partner()) == (old @aboard).get(bucket.partner())

  before = @aboard.get(bucket)
  caught = min(kg - missed, bucket_capacity - before)
  @aboard.set(bucket, before + caught)
  @loaded += kg
  @spilled += kg - caught
}

// Tips up to `most` out of a bucket, and into the bin.
pub fn Ore.tip(edit self, bucket: Bucket, most: Size) {
  claim @loaded == old @loaded and @spilled == old @spilled
  claim @aboard.get(bucket) == max((old @aboard).get(bucket) - most, 0)
  claim @aboard.get(bucket.partner()) == (old @aboard).get(bucket.partner())

  before = @aboard.get(bucket)
  kg = min(before, most)
  @aboard.set(bucket, before - kg)
  @delivered += kg
}
