// The ranges that several test files generate their inputs from. Those inputs are whole numbers, so
// a length is generated in a smaller unit, and then turned into meters.

pub fn from_cm(centimeters: Int) -> F64 { F64(centimeters) / 100.0 }
pub fn from_dm(decimeters: Int) -> F64 { F64(decimeters) / 10.0 }

// A full lake has 11 fish.
pub type FishId = Int where 0 <= it <= 10

// A dive from anywhere over the lake, in decimeters. Feet that come forward below the water make a
// belly flop.
pub data Attempt { along: Along, altitude: Altitude, aside: Aside, depth: Depth, feet: FeetHeight }
type Along = Int where 20 <= it <= 390
type Altitude = Int where 20 <= it <= 54
pub type Aside = Int where -90 <= it <= 90
type Depth = Int where 3 <= it <= 25
type FeetHeight = Int where -5 <= it <= 30
