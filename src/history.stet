// A list that only grows, and is read a page at a time. Entries are numbered from 1. The oldest are
// dropped, and the rest keep their numbers.
import shared_state { Table, Visitor }

const max_kept = 100_000
const page_size = 100

pub type History<T: Copy + Owned> {
  pub readonly total: Int = 0,
  kept: Table<Int, T> = Table(),

  // All that were ever added, including those that have been dropped.
  pub readonly entries: ProofOnly<List<T>> = proof_only([]),
}
  claim @entries.size == @total
  // The latest entries are kept as they were added, and no others are.
  claim every number: Int {
    if dropped(@total) < number <= @total {
      @kept.get(number) is some(entry) and identical(entry, @entries[number - 1])
    } else {
      @kept.get(number) is none
    }
  }

spec fn dropped(total: Int) -> Int { max(total - 100_000, 0) }

pub fn History.new<T: Copy + Owned>() -> History<T> { History {} }

pub fn History.visit(edit self, edit visitor: Visitor) { @kept.visit(edit visitor) }

pub fn History.add(edit self, take entry: T) {
  claim identical(@entries, old @entries + [old entry])

  @total += 1
  @entries = proof_only(@entries + [entry])
  @kept.put(@total, entry)
  @kept.remove(@total - max_kept)
}

pub fn History.latest(self) -> T? {
  claim identical(result, @entries.last())

  @kept.get(@total)
}

// The oldest entries whose numbers are above `after`, each with its number.
pub fn History.page(self, after: Size) -> List<(Int, T)> {
  // None is left out, repeated or changed.
  claim result.size == (@total - max(after, dropped(@total))).clamp(0, 100)
  claim every i, (number, entry) in result {
    number == max(after, dropped(@total)) + 1 + i and identical(entry, @entries[number - 1])
  }

  first = max(after, @total - max_kept) + 1
  var listed = List<(Int, T)>()
  for number in first..first + page_size {
    entry = @kept.get(number) else break
    listed.push((number, entry))
  }

  listed
}
