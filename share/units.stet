// Masses as people read them. They're never rounded, since a gram can decide whether something
// fits. A no-break space keeps each on one line with its unit.
import ./mass { Growth, Kilograms, Percent }

pub fn kilograms(count: Int) -> Text {
  sign = if count < 0 { "−" } else { "" }
  "{sign}{(count.abs() / 1000).with_commas()}.{(count.abs() % 1000).zero_pad(3)}\u{a0}kg"
}

expect kilograms(0) == "0.000\u{a0}kg"
expect kilograms(1_250_007) == "1,250.007\u{a0}kg"
expect kilograms(-45) == "−0.045\u{a0}kg"

// The same mass as it would be typed in a field.
pub fn typed_kilograms(count: Int) -> Text { "{Kilograms.units(count)}" }

pub fn grams(count: Int) -> Text { "{count.with_commas()}\u{a0}g" }

pub fn percent(rate: Percent) -> Text {
  if rate.units % 10 == 0 { "{rate.units / 10}%" } else { "{rate}%" }
}

expect percent(20) == "20%" and percent(12.5) == "12.5%"

pub fn growth_text(growth: Growth) -> Text {
  Growth { estimated, calculated, weighed } = growth
  "{percent(estimated)} for estimated parts, {percent(calculated)} for calculated and {percent(weighed)} for weighed"
}
