// The ore pocket at the station, which the mine fills, and the bin at the dump, which the mill
// empties.
import ./flow { Flow }

pub const pocket_capacity = 200_000

// How much the bin holds, in kilograms.
pub type BinSize = Int where 20_000 <= it <= 2_000_000

pub type Stocks {
  pub readonly fed: Int = pocket_capacity,
  pub readonly pocket: Int = pocket_capacity,
  pub readonly bin: Int = 0,
  pub readonly bin_size: BinSize = 300_000,
  pub readonly drawn: Int = 0,
}
  // Neither ever has less than nothing, or more than it holds.
  claim 0 <= @pocket <= 200_000 and 0 <= @bin <= @bin_size
  // A total that the office has seen is never taken back.
  claim every method { @fed >= old @fed and @drawn >= old @drawn }

pub fn Stocks.new() -> Stocks { Stocks {} }

pub fn Stocks.room_in_bin(self) -> Int { @bin_size - @bin }

pub fn Stocks.take_from_pocket(edit self, kg: Int) {
  proved require 0 <= kg <= @pocket

  @pocket -= kg
}

pub fn Stocks.add_to_bin(edit self, kg: Int) {
  proved require 0 <= kg <= @room_in_bin()

  @bin += kg
}

pub fn Stocks.resize_bin(edit self, size: BinSize) {
  proved require size >= @bin

  @bin_size = size
}

// For one tick, the mine feeds the pocket and the mill draws from the bin.
pub fn Stocks.feed_and_draw(edit self, edit feed: Flow, edit draw: Flow) {
  fed = feed.tick(most: pocket_capacity - @pocket)
  @pocket += fed
  @fed += fed

  drawn = draw.tick(most: @bin)
  @bin -= drawn
  @drawn += drawn
}
