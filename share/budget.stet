// What a parts list adds up to, and what weighing would do about it. The server and the page both
// use this, so they can't disagree.
must only panic explicitly

import ./mass { Grams, Growth, Stage }
import ./part { Part, Parts }

pub fn listed_total(parts: Parts) -> Size {
  claim result == parts.sum(line => line.details.quantity * line.details.grams_each)

  parts.sum(line => line.listed())
}

// The mass that a satellite is likely to have once it's built.
pub fn likely_total(parts: Parts, growth: Growth) -> Size {
  claim result == parts.sum(line => line.listed() + line.allowance(growth))

  // Rounding never makes a satellite look lighter than its exact total.
  claim result * 1000
    >= parts.sum(line => line.listed() * (1000 + growth.rate(line.details.stage).units))

  parts.sum(line => line.likely(growth))
}

// A satellite's totals, beside what it has booked. The first three are the masses as listed.
pub data Budget { weighed: Size, calculated: Size, estimated: Size, likely: Size, booked: Grams }

pub fn Budget.new(parts: Parts, growth: Growth, booked: Grams) -> Budget {
  claim never panics  // The proof about a customer's list of satellites needs this.
  claim result.likely == likely_total(parts, growth) and result.booked == booked
  claim result.weighed == mass_at(parts, :weighed)
  claim result.calculated == mass_at(parts, :calculated)
  claim result.estimated == mass_at(parts, :estimated)

  // No part is left out of the subtotals or counted twice, and the rest of the total is allowance.
  claim result.listed() == parts.sum(line => line.listed())
  claim result.allowance() == parts.sum(line => line.allowance(growth))

  Budget {
    weighed: listed_at(parts, :weighed),
    calculated: listed_at(parts, :calculated),
    estimated: listed_at(parts, :estimated),
    likely: likely_total(parts, growth),
    booked,
  }
}

// What a subtotal should be. This doesn't call `listed_at`, or one slip would change both.
spec fn mass_at(parts: [Part], stage: Stage) -> Int {
  parts.filter(line => line.details.stage == stage).sum(line => line.listed())
}

fn listed_at(parts: Parts, stage: Stage) -> Size {
  parts.sum(line => if line.details.stage == stage { line.listed() } else { 0 })
}

pub fn Budget.listed(self) -> Int { @weighed + @calculated + @estimated }
pub fn Budget.allowance(self) -> Int { @likely - @listed() }

// This is negative if the satellite is likely to be over its booking.
pub fn Budget.spare(self) -> Int {
  claim @likely + result == @booked

  @booked - @likely
}

// A satellite that's `likely_over` fits as it's listed, but not once its allowance is added. The
// most urgent is first, since a launch's table sorts its Outlook column in this order.
pub table Verdict | label: Str {
  already_over    | "Over"
  likely_over     | "Likely over"
  within          | "Within booking"
  no_parts        | "No parts yet"
  no_booking      | "No booking"
}

pub fn Budget.verdict(self) -> Verdict {
  claim (result is :within) == (0 < @likely <= @booked)
  claim (result is :likely_over | :already_over) == (0 < @booked < @likely)

  if @booked == 0 { return :no_booking }
  if @likely == 0 { return :no_parts }
  if @likely <= @booked { return :within }
  if @listed() <= @booked { :likely_over } else { :already_over }
}

pub fn Budget.is_over(self) -> Bool {
  claim result == (0 < @booked < @likely)

  @verdict() is :likely_over | :already_over
}

// Each verdict, in terms of the parts themselves.
pub proof fn verdict_follows_the_parts(parts: Parts, growth: Growth, booked: Grams) {
  spec verdict = Budget(parts, growth, booked).verdict()
  spec listed = parts.sum(line => line.listed())
  spec likely = likely_total(parts, growth)
  claim (verdict is :no_booking) == (booked == 0)
  claim (verdict is :no_parts) == (booked > 0 and parts.is_empty())
  claim (verdict is :within) == (not parts.is_empty() and likely <= booked)
  claim (verdict is :likely_over) == (listed <= booked < likely)
  claim (verdict is :already_over) == (0 < booked < listed)
}

// The parts whose weighing would free some allowance, with the one that frees most first. Of two
// that free the same, the earlier one comes first.
pub fn worth_weighing(parts: Parts, growth: Growth) -> List<Part> {
  claim every line in result { parts.has(line) and line.details.stage is not :weighed }
  claim every line in result { line.freed_by_weighing(growth) > 0 }
  claim every line in parts {
    if result.first() is some(best) {
      line.freed_by_weighing(growth) <= best.freed_by_weighing(growth)
    } else {
      line.freed_by_weighing(growth) <= 0
    }
  }

  claim if result.first() is some(best) {
    parts.first_where(line => line.freed_by_weighing(growth) == best.freed_by_weighing(growth))
      == best
  }

  parts
    .filter(line => line.freed_by_weighing(growth) > 0)
    .sorted_by(line => -line.freed_by_weighing(growth))
}

// How far the likely total would fall if every part were weighed, and came out as listed. That's
// negative if it would rise.
pub fn freed_by_weighing_all(parts: Parts, growth: Growth) -> Int {
  claim likely_total(parts, growth) - result
    == likely_total(parts.map(line => line.as_weighed()), growth)

  parts.sum(line => line.freed_by_weighing(growth))
}

// The fewest parts whose weighing would free `grams`, or none if weighing them all wouldn't.
pub fn weighings_to_free(grams: Int, parts: Parts, growth: Growth) -> Int? {
  if grams <= 0 { return 0 }
  var freed: i128 = 0
  for index, line in worth_weighing(parts, growth) {
    freed += line.freed_by_weighing(growth)
    if freed >= grams { return index + 1 }
  }

  none
}
