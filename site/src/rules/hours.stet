// The five shifts of a day. The sun crosses from right to left, so a shadow falls behind an
// outbound bird in the morning, straight below it at noon, and ahead of it in the evening.
pub table Hour | title: Str  | sun_slant: F64 | wind: F64 {
  dawn         | "Dawn"      | -1.5           | 0.15
  morning      | "Morning"   | -0.6           | 0.4
  noon         | "Noon"      | 0.0            | 0.5
  afternoon    | "Afternoon" | 0.6            | 1.0
  dusk         | "Dusk"      | 1.5            | 0.35
}

// The pair take turns, so whoever flew the last shift sits through this one.
pub fn Hour.flier(self) -> Text {
  if Int(self) % 2 == 0 { "Bram" } else { "Isla" }
}

pub fn Hour.sitter(self) -> Text {
  if Int(self) % 2 == 0 { "Isla" } else { "Bram" }
}

pub fn Hour.next(self) -> Hour? { Hour.all.get(Int(self) + 1) }

expect Hour.noon.next() == Hour.afternoon and Hour.dusk.next() is none
