test "a depth has to be in the shaft" {
  expect parse("limit -8") == :limit(shaft.top)
  expect parse("  limit   1210.000 ") == :limit(shaft.bottom)
  depth = each("-8.001", "1210.001", "deep", "9000000000000000", "99999999999999999999999")
  expect parse("limit {depth}") fails :bad_argument
}

test "a line that isn't a request is unknown" {
  expect parse(each("", "limit", "limit 1 2", "LIMIT 1", "hello")) fails :unknown_request
  expect parse([0xff]) fails :unknown_request
}
