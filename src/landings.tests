fn load(edit stock: Ore, bucket: Bucket, position: Position, kg: Size) {
  var flask: Size = kg, rng = random.new(1)
  while flask > 0 { transfer(edit stock, edit flask, bucket, position, edit rng) }
}

test "a weighed load is within 3% of the setting" (setting: LoadSetting, seed: u8) {
  var rng = random.new(seed)
  weighed = weigh_load(setting, edit rng)
  expect setting * 97 <= weighed * 100 <= setting * 103
}

test "with the allowance for stretch, only a dribble is spilled" {
  bucket = each(Bucket.all)
  var stock = Ore()
  load(edit stock, bucket, loading_position(bucket, 14_000), 14_000)
  expect stock.loaded == 14_000
  expect 0 < stock.spilled < 70
}

test "about 0.3% is spilled at the chute, whatever the size of the loads" (
  kg: LoadSetting,
  seed: Int,
) {
  var stock = Ore(), rng = random.new(seed), bucket = Bucket.a
  while stock.loaded < 1_000_000 {
    var flask: Size = kg
    while flask > 0 {
      transfer(edit stock, edit flask, bucket, loading_position(bucket, kg), edit rng)
    }

    bucket = bucket.partner()
  }

  expect 2900 < stock.spilled < 3800
}

// About 7,950 kg stretches the rope by the chute's reach.
test "without it, the bucket sinks away from the chute and the rest of the load is spilled" {
  var stock = Ore()
  load(edit stock, :a, station_depth, 12_000)
  expect 7950 < stock.aboard.a <= 8050
  expect stock.spilled == 12_000 - stock.aboard.a
}

test "one bucket is tipped while its partner is loaded, and delivers only if it's at the bin" {
  var stock = Ore()
  stock.pour(:b, 5000, missed: 0)
  (depth, delivered) = each((2 * meter - 20 * millimeter, 5000), (3 * meter, 0))
  load(edit stock, :a, ropes.position_for(:b, depth), 12_000)
  expect (stock.aboard.b, stock.delivered) == (0, delivered)
}

test "a bucket catches ore up to 0.75 m above or below the station" {
  (offset, should_catch) = each((750 * millimeter, true), (751 * millimeter, false))
  var stock = Ore()
  load(edit stock, :a, station_depth + each(1, -1) * offset, 100)
  expect (stock.aboard.a > 0) == should_catch
}

// The 100 kg stretch the rope by less than a millimeter.
test "a bucket delivers up to 2 m above or below the dump" {
  (offset, delivered) = each((1999 * millimeter, 100), (2001 * millimeter, 0))
  var stock = Ore()
  stock.pour(:b, 100, missed: 0)
  load(edit stock, :a, ropes.position_for(:b, each(1, -1) * offset), 100)
  expect (stock.aboard.b, stock.delivered) == (0, delivered)
}
