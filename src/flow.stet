// How fast ore comes from the mine, or goes to the mill.
import ./units { second }

pub type TonsPerHour = Int where 0 <= it <= 1000

// At a ton an hour, a kilogram takes this many ticks.
const ticks_per_kg = 3600 * second / 1000

pub type Flow {
  pub rate: TonsPerHour? = none,  // There's none if it's unlimited.
  fraction: Int = 0,              // what's carried over to the next tick, in 36ths of a kilogram
}
  claim 0 <= @fraction < 36

pub fn Flow.new() -> Flow { Flow {} }

// Returns the kilograms that move in this tick. Any of its share that's over `most` is forgotten.
pub fn Flow.tick(edit self, most: Size) -> Int {
  claim 0 <= result <= most

  // Less than a kilogram is ever carried over, so a hold-up isn't made up later.
  claim match @rate {
    some(rate) => if result == most {
      36 * result + @fraction <= rate + old @fraction
    } else {
      36 * result + @fraction == rate + old @fraction
    }
    none => result == most and @fraction == old @fraction
  }

  rate = @rate else return most
  due = @fraction + rate
  @fraction = due % ticks_per_kg
  min(due / ticks_per_kg, most)
}
