test "a load is aboard until it's tipped into the bin" {
  var ore = Ore()
  ore.pour(:a, 12_000, missed: 40)
  expect (ore.loaded, ore.aboard.a, ore.delivered, ore.spilled) == (12_000, 11_960, 0, 40)
  ore.tip(:a, 20_000)
  expect (ore.loaded, ore.aboard.a, ore.delivered, ore.spilled) == (12_000, 0, 11_960, 40)
}

test "what overflows the bucket is spilled, and isn't delivered" {
  var ore = Ore()
  ore.pour(:b, 15_000, missed: 0)
  expect (ore.aboard.b, ore.spilled) == (14_000, 1000)
  ore.tip(:b, 500)
  expect (ore.aboard.b, ore.delivered, ore.spilled) == (13_500, 500, 1000)
}
