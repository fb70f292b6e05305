test "a bucket creeps at each landing and beyond it" {
  expect speed_limit(each(top, 0, 2 * meter, 1198 * meter, station_depth, bottom)) == creep_speed
}

test "the limit rises to full speed toward the middle, in the same way from both ends" {
  for depth in 0..600 * meter by meter {
    expect speed_limit(depth) <= speed_limit(depth + meter)
    expect speed_limit(depth) == speed_limit(station_depth - depth)
  }

  expect speed_limit(47 * meter) == 8 * meter_per_second
  expect speed_limit(105 * meter) == 12 * meter_per_second
}
