test "a depth has to be in the shaft" {
  expect parse("limit -8") == :query(:limit(shaft.top))
  expect parse("  limit   1210.000 ") == :query(:limit(shaft.bottom))
  depth = each("-8.001", "1210.001", "deep", "9000000000000000", "99999999999999999999999")
  expect parse("limit {depth}") fails :bad_argument
}

test "a line that isn't a request is unknown" {
  expect parse(each("LIMIT 1", "hello", "now estop", "estop!")) fails :unknown_request
  expect parse(concat([each("", "estop", "load "), [0xff]])) fails :unknown_request
}

test "a known word with too few or too many after it has a bad argument" {
  expect parse(each("limit", "limit 1 2", "bin_size", "bin_size 50000 kg")) fails :bad_argument
}

test "a line is blank just when it has no words" (line: List<u8>) {
  expect is_blank(line) == (line.words().count() == 0)
}

test "a blank line asks for nothing" { expect parse(each("", " ", "\t \r")) is none }

test "a load has to fit in a bucket" {
  expect parse("load 1") == :command(:set_load(1))
  expect parse("load 14000") == :command(:set_load(14_000))
  expect parse("load {each("0", "-5", "14001", "12.5")}") fails :bad_argument
}

test "a rate is whole tons an hour up to 1000, or unlimited" {
  expect parse("feed 0") == :command(:set_feed(0))
  expect parse("feed 1000") == :command(:set_feed(1000))
  expect parse("feed unlimited") == :command(:set_feed(none))
  expect parse("draw 36") == :command(:set_draw(36))
  expect parse("draw unlimited") == :command(:set_draw(none))
  rate = each("1001", "-1", "2.5", "lots", "Unlimited", "null")
  expect parse("{each("feed", "draw")} {rate}") fails :bad_argument
}

test "a bin's size is whole kilograms from 20,000 to 2,000,000" {
  expect parse("bin_size 20000") == :command(:set_bin_size(20_000))
  expect parse("bin_size 2000000") == :command(:set_bin_size(2_000_000))
  size = each("19999", "2000001", "-300000", "50000.5", "unlimited", "99999999999999999999999")
  expect parse("bin_size {size}") fails :bad_argument
}

test "time advances by whole ticks, up to an hour" {
  expect parse("advance 0.1") == :advance(1)
  expect parse("advance 3600") == :advance(36_000)
  expect parse("advance {each("-1", "0.05", "3600.1", "soon")}") fails :bad_argument
}

test "a fault has to be a known one, and on or off" {
  expect parse("fault failed_fan off") == :command(:set_fault(:failed_fan, false))
  expect parse(each("fault gremlins on", "fault failed_fan maybe")) fails :bad_argument
}

test "a list can only begin after a whole number that isn't negative" {
  number = each("-1", "1.5", "last", "9223372036854775807")
  expect parse("{each("cycles", "trips")} {number}") fails :bad_argument
}
