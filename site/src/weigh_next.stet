// Which parts are most worth putting on a scale.
import icons { Icon }
import ../../share/budget { Budget }
import ../../share/mass { Growth }
import ../../share/part { Part, Parts }
import ../../share/units { grams, kilograms }
import ./part_dialogs { WeighDialog }

const runners_up = 3

pub view WeighNext(id: Text, lines: Parts, growth: Growth, totals: Budget, may_change: Bool) {
  live ranked = budget.worth_weighing(lines, growth)

  // The best part may change while its dialog is open, and the dialog mustn't follow it.
  var weighing: Int? = none

  <div class="card stack weigh-next">
    <h2><Icon name={icons.scale}/>"Weigh next"</h2>
    if @ranked.first() is some(best) {
      <div class="row best">
        <p>
          <strong>{best.details.name}</strong>
          " would free {grams(best.freed_by_weighing(growth))} of allowance."
        </p>
        if may_change {
          <button on.click={@weighing = best.number}>"Record its weight"</button>
        }
      </div>
      <ul class="list">
        for line in @ranked[1..min(@ranked.size, 1 + runners_up)] {
          <li><div>{line.details.name}</div>{grams(line.freed_by_weighing(growth))}</li>
        }
      </ul>
      <p class="muted outlook">{outlook(lines, growth, totals)}</p>
    } else if lines.is_empty() {
      <p class="muted">"Once there are parts, this shows which is most worth weighing."</p>
    } else {
      <p class="muted">"Weighing wouldn't free any more allowance."</p>
      if budget.freed_by_weighing_all(lines, growth) < 0 {
        <p class="muted outlook">{outlook(lines, growth, totals)}</p>
      }
    }
    if lines.first_where(line => line.number == @weighing) is some(line) {
      <WeighDialog
        key={line.number}
        id={id}
        line={line}
        growth={growth}
        on.close={@weighing = none}
      />
    }
  </div>
}

// Says whether weighing alone could bring a satellite within its booking.
fn outlook(lines: Parts, growth: Growth, totals: Budget) -> Text {
  needed = if totals.is_over() {
    budget.weighings_to_free(-totals.spare(), lines, growth)
  } else {
    none
  }

  match needed {
    none => weighing_everything(budget.freed_by_weighing_all(lines, growth), totals)
    some(1) => "If the top part comes out as listed, the satellite is back within its booking."
    some(count) =>
      "If the top {count} parts come out as listed, the satellite is back within its booking."
  }
}

fn weighing_everything(freed: Int, totals: Budget) -> Text {
  change = match freed {
    0 => "change nothing"
    _ if freed > 0 => "free {kilograms(freed)}"
    else => "add {kilograms(-freed)}"
  }

  over = totals.likely - freed - totals.booked
  if totals.booked == 0 or over <= 0 {
    return "Weighing everything would {change}, if each part comes out as listed."
  }

  leave = if freed < 0 { "leave" } else { "still leave" }
  "Weighing everything would {change}, which would {leave} it {kilograms(over)} over."
}
