fn history_of(count: Int) -> History<Int> {
  var history = History<Int>()
  for number in 1..=count { history.add(-number) }
  history
}

test "a history is read a page at a time" {
  expect history_of(0).page(0).is_empty() and history_of(0).latest() is none

  history = history_of(102)
  expect history.page(0) == List.filled_by(100, i => (i + 1, -i - 1))
  expect history.page(100) == [(101, -101), (102, -102)]
  expect history.page(each(102, 1 << 56)).is_empty()
  expect history.latest() == -102
}

test "entries keep their numbers when the oldest are dropped" {
  history = history_of(100_002)
  expect history.total == 100_002
  expect history.page(0)[0] == (3, -3)
  expect history.page(100_001) == [(100_002, -100_002)]
}
