// Masses, and the allowance that's added to one. All sums are in whole grams.
must only panic explicitly

// The limits are far beyond any rideshare. They're there so that no sum can overflow.
pub type Grams = Int where 0 <= it <= 1_000_000_000

// People type a booking in kilograms. It has three places, so its `units` are grams.
pub type Kilograms = Decimal(3)

pub type TypedMass = Kilograms
  where 0.001 <= it <= 1_000_000, "Enter a mass from 0.001 to 1,000,000\u{a0}kg."

pub type Tenths = Decimal(1)
pub type Percent = Tenths where 0 <= it <= 100, "Enter a percentage from 0 to 100."

// How well a part's mass is known.
pub table Stage | label: Str   | meaning: Str {
  estimated     | "Estimated"  | "A best guess, or a figure from an earlier design"
  calculated    | "Calculated" | "From a CAD model, drawings or a data sheet"
  weighed       | "Weighed"    | "The real part, on a scale"
}

// The broker's growth percentage for each stage.
pub data Growth { estimated: Percent, calculated: Percent, weighed: Percent }

pub const usual_growth = Growth { estimated: 20, calculated: 10, weighed: 2 }

pub fn Growth.rate(self, stage: Stage) -> Percent {
  // The claims about totals call this too, so only these would notice a mistake in it.
  claim if stage is :estimated { result == @estimated }
  claim if stage is :calculated { result == @calculated }
  claim if stage is :weighed { result == @weighed }

  match stage {
    :estimated => @estimated
    :calculated => @calculated
    :weighed => @weighed
  }
}

// The mass of one line of a parts list.
pub type LineMass = Int where 0 <= it <= 100_000_000_000

// A percentage's `units` are thousandths of the whole.
pub fn allowance(grams: LineMass, rate: Percent) -> LineMass {
  // It's never less than the exact share, and it's less than a gram more.
  claim result * 1000 >= grams * rate.units
  claim (result - 1) * 1000 < grams * rate.units

  (grams * rate.units + 999) / 1000
}

expect allowance(1000, 20) == 200
expect allowance(1001, 20) == 201
expect allowance(1, 0.1) == 1
expect allowance(333, 12.5) == 42
expect allowance(5000, 0) == 0
