import ./mass { Stage, usual_growth }
import ./part { PartDetails, PieceMass, Quantity }

fn line(number: Int, quantity: Quantity, grams_each: PieceMass, stage: Stage) -> Part {
  Part { number, details: PartDetails { name: "Part", quantity, grams_each, stage } }
}

fn numbers(parts: [Part]) -> List<Int> { parts.map(it => it.number) }

test "each line's allowance is rounded up once" {
  expect likely_total([], usual_growth) == 0
  expect likely_total([line(1, 4, 11, :calculated)], usual_growth) == 44 + 5
  expect likely_total([line(1, 1, 1, :estimated), line(2, 1, 1, :weighed)], usual_growth) == 4
}

test "a satellite fits up to the very gram that it has booked" {
  parts: Parts = [line(1, 1, 1000, :estimated), line(2, 2, 50, :weighed)]
  expect Budget(parts, usual_growth, 1302)
    == Budget { weighed: 100, calculated: 0, estimated: 1000, likely: 1302, booked: 1302 }
  expect Budget(parts, usual_growth, 1302).verdict() is :within
  expect Budget(parts, usual_growth, each(1100, 1301)).verdict() is :likely_over
  expect Budget(parts, usual_growth, 1099).verdict() is :already_over
  expect Budget(parts, usual_growth, 0).verdict() is :no_booking
  expect Budget([], usual_growth, 5).verdict() is :no_parts
}

test "the part to weigh is the one that frees most, which needn't be the heaviest" {
  parts: Parts = [
    line(1, 1, 9000, :weighed),     // frees nothing
    line(2, 1, 2000, :calculated),  // frees 160 g
    line(3, 2, 500, :estimated),    // frees 180 g
    line(4, 1, 1000, :estimated),   // frees 180 g too
    line(5, 1, 3, :estimated),      // has 1 g of allowance either way
  ]

  expect numbers(worth_weighing(parts, usual_growth)) == [3, 4, 2]
  needed = [0, 180, 181, 520, 521].map(grams => weighings_to_free(grams, parts, usual_growth))
  expect needed == [some(0), some(1), some(2), some(3), none]
}

test "nothing is worth weighing if that would add allowance" {
  backward = Growth { estimated: 5, calculated: 5, weighed: 10 }
  expect worth_weighing([line(1, 1, 1000, :estimated)], backward).is_empty()
}

test "weighing the advised parts frees enough, and one fewer doesn't" (
  lines: List<PartDetails>,
  growth: Growth,
  grams: u16,
) {
  parts =
    Parts.of(List.filled_by(lines.size, i => Part { number: i, details: lines[i] })) else return
  advised = numbers(worth_weighing(parts, growth))
  if weighings_to_free(grams, parts, growth) is some(count) {
    expect freed_by(parts, growth, advised[..count]) >= grams
    expect count == 0 or freed_by(parts, growth, advised[..count - 1]) < grams
  } else {
    expect freed_by(parts, growth, advised) < grams
  }
}

fn freed_by(parts: Parts, growth: Growth, weighed: [Int]) -> Int {
  after = parts.map(it => if weighed.has(it.number) { it.as_weighed() } else { it })
  likely_total(parts, growth) - likely_total(after, growth)
}
