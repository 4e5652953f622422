// The kinds of fish. The heavier a kind is, the deeper it lies, and the more its image misleads.
// Depths and lengths are in meters, and a pace is in meters a second.
pub table Species | lightest: Grams | heaviest: Grams | shallowest: F64 | deepest: F64 | pace: F64
    | length: F64 {
  perch | 400  | 600  | 0.8 | 1.1 | 0.3  | 0.72
  trout | 900  | 1300 | 1.3 | 1.7 | 0.42 | 0.95
  pike  | 1700 | 2200 | 1.9 | 2.3 | 0.22 | 1.3
}

pub type Grams = u16

pub fn kilograms(grams: Int) -> Text { "{(F64(grams) / 1000.0).to_fixed(1)} kg" }

pub fn in_grams(grams: Int) -> Text { "{grams.with_commas()} g" }

expect kilograms(1300) == "1.3 kg" and kilograms(0) == "0.0 kg"
