fn load(edit ore: Ore, bucket: Bucket, kg: Size) {
  var flask: Size = kg, rng = random.new(1)
  while flask > 0 { transfer(edit ore, edit flask, bucket, edit rng) }
}

test "a measured load is within 3% of the setting" (setting: LoadSetting, seed: u8) {
  var rng = random.new(seed)
  measured = measure_load(setting, edit rng)
  expect setting * 97 <= measured * 100 <= setting * 103
}

// This seed measures 14,171 kg.
test "a load is cut to a bucket unless the gate is sticky, and always to what the pocket has" {
  (is_sticky, pocket, weighed) = each(
    (false, 200_000, 14_000),
    (false, 13_999, 13_999),
    (true, 200_000, 17_713),
    (true, 15_000, 15_000),
  )
  var rng = random.new(1)
  expect weigh_load(14_000, is_sticky, pocket, edit rng) == weighed
}

test "with the allowance for stretch, only a dribble is spilled" {
  bucket = each(Bucket.all)
  var ore = Ore()
  expect can_load(bucket, loading_position(bucket, 14_000), 14_000)
  load(edit ore, bucket, 14_000)
  expect ore.loaded == 14_000
  expect 0 < ore.spilled < 70
}

test "about 0.3% is spilled at the chute, whatever the size of the loads" (
  kg: LoadSetting,
  seed: Int,
) {
  var ore = Ore(), rng = random.new(seed), bucket = Bucket.a
  while ore.loaded < 1_000_000 {
    var flask: Size = kg
    while flask > 0 { transfer(edit ore, edit flask, bucket, edit rng) }
    bucket = bucket.partner()
  }

  expect 2900 < ore.spilled < 3800
}

// About 7,950 kg stretches the rope by the chute's reach.
test "without the allowance, a heavy load would sink its bucket away from the chute" {
  bucket = each(Bucket.all)
  position = ropes.position_for(bucket, station_depth)
  expect can_load(bucket, position, 7900)
  expect not can_load(bucket, position, each(8000, 12_000))
}

test "one bucket is tipped while its partner is loaded" {
  var ore = Ore()
  ore.pour(:b, 5000, missed: 0)
  load(edit ore, :a, 12_000)
  expect (ore.aboard.b, ore.delivered) == (0, 5000)
}

// By hand, 14,000 kg * 9.81 * 1,249.43 m / 130 MN is 1.31997 m.
test "a bucket may be 0.75 m above the station when it's empty, and 0.75 m below when it's full" {
  (offset, is_allowed) = each((-751, false), (-750, true), (-570, true), (-569, false))
  bucket = each(Bucket.all)
  position = ropes.position_for(bucket, station_depth + offset * millimeter)

  // What overflows the bucket doesn't stretch the rope.
  expect can_load(bucket, position, each(14_000, 18_000)) == is_allowed
}

// The 1 kg stretches the rope by less than a millimeter.
test "even the smallest load has to be within 0.75 m of the station" {
  (offset, is_allowed) = each((749 * millimeter, true), (751 * millimeter, false))
  expect can_load(:a, station_depth + each(1, -1) * offset, 1) == is_allowed
}
