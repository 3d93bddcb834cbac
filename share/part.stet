// One line of a satellite's parts list.
must only panic explicitly

import ./mass { Growth, LineMass, Stage }

pub type PartName = Text
  where not it.is_blank() and it.char_count() <= 80, "Enter a name of up to 80 characters."

pub type PieceMass = Int where 1 <= it <= 10_000_000, "Enter whole grams, from 1 to 10,000,000."
pub type Quantity = Int where 1 <= it <= 10_000, "Enter a quantity from 1 to 10,000."

pub table Subsystem | label: Str {
  payload           | "Payload"
  structure         | "Structure"
  power             | "Power"
  attitude          | "Attitude control"
  propulsion        | "Propulsion"
  avionics          | "Avionics"
  radio             | "Radio"
  thermal           | "Thermal"
  harness           | "Harness"
  other             | "Other"
}

pub data PartDetails {
  name: PartName,
  subsystem: Subsystem = :other,
  quantity: Quantity = 1,
  grams_each: PieceMass,
  stage: Stage = :estimated,
}

// This needs no number, so a form can preview it before there's a part.
pub fn PartDetails.listed(self) -> LineMass { @quantity * @grams_each }

// A part's number is only unique within its satellite, and is never used again.
pub data Part { key number: Int, details: PartDetails }

pub const max_parts = 500

pub type Parts = List<Part> where it.size <= max_parts

pub fn Part.listed(self) -> LineMass {
  claim result == @details.quantity * @details.grams_each

  @details.listed()
}

// The whole line is rounded once, and not each piece.
pub fn Part.allowance(self, growth: Growth) -> LineMass {
  spec exact_thousandths =
    @details.quantity * @details.grams_each * growth.rate(@details.stage).units
  claim (result - 1) * 1000 < exact_thousandths <= result * 1000

  mass.allowance(@listed(), growth.rate(@details.stage))
}

pub fn Part.likely(self, growth: Growth) -> Int { @listed() + @allowance(growth) }

// How much allowance would go if the part were weighed, and came out as listed. That's negative if
// the broker has given weighed parts the larger percentage.
pub fn Part.freed_by_weighing(self, growth: Growth) -> Int {
  claim result == @likely(growth) - @as_weighed().likely(growth)

  @allowance(growth) - mass.allowance(@listed(), growth.weighed)
}

pub fn Part.as_weighed(self) -> Part {
  claim result.details.stage is :weighed and result.listed() == @listed()

  Part { number: @number, details: PartDetails { ..@details, stage: :weighed } }
}
