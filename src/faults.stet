// Failures that a caller can switch on, to see how the hoist and their own software cope.

pub type Fault =
  | weak_motor        // It makes only a fraction of its force.
  | stuck_drive       // It speeds up as usual, but never slows down.
  | runaway_drive     // It gives full force in the direction of travel.
  | slipping_counter  // It misses a quarter of the travel.
  | failed_fan
  | sticky_gate  // The weighing flask is overfilled by a quarter.
