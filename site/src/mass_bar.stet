// How a satellite's mass is shown beside its booking.
import ../../share/budget { Budget, Verdict }
import ../../share/units { kilograms }

// The bar is as long as the booking or the likely total, whichever is more.
pub view MassBar(budget: Budget) {
  whole = max(budget.booked, budget.likely)
  label = "Likely {kilograms(budget.likely)}, booked {kilograms(budget.booked)}"

  <div class="mass-bar" role="img" aria-label={label}>
    for (kind, grams) in slices(budget) if grams > 0 key kind.name {
      <span class="slice fill-{kind.name}" style.width="{percent_of(grams, whole)}%"></span>
    }
    if budget.booked > 0 {
      <span class="limit" style.left="{percent_of(budget.booked, whole)}%"></span>
    }
  </div>
}

pub view MassLegend(budget: Budget) {
  <ul class="legend" aria-label="Mass by stage">
    for (kind, grams) in slices(budget) key kind.name {
      <li><i class="fill-{kind.name}"></i>"{kind.label} "<b>{kilograms(grams)}</b></li>
    }
    if budget.booked > 0 {
      <li><i class="limit-key"></i>"Booked "<b>{kilograms(budget.booked)}</b></li>
    }
  </ul>
}

table Slice  | label: Str {
  weighed    | "Weighed"
  calculated | "Calculated"
  estimated  | "Estimated"
  allowance  | "Allowance"
}

fn slices(budget: Budget) -> List<(Slice, Int)> {
  [
    (:weighed, budget.weighed),
    (:calculated, budget.calculated),
    (:estimated, budget.estimated),
    (:allowance, budget.allowance()),
  ]
}

// For drawing, so it's rounded to a hundredth of a percent.
pub fn percent_of(grams: Int, whole: Int) -> F64 {
  if whole == 0 { 0.0 } else { (F64(grams) / F64(whole) * 10_000.0).round() / 100.0 }
}

pub view VerdictBadge(verdict: Verdict) {
  <span class="badge {tone(verdict)}">{verdict.label}</span>
}

pub table tone(verdict: Verdict) -> Literal {
  :within       => "success"
  :likely_over  => "warning"
  :already_over => "danger"
  else          => "neutral"
}

// Says how much is spare, or how much is missing.
pub fn margin_text(budget: Budget) -> Text {
  spare = budget.spare()
  if spare >= 0 { "{kilograms(spare)} spare" } else { "{kilograms(-spare)} over" }
}
