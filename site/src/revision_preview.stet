// What revising a list would do, for its team to check before they save it.
import ../../share/budget { Budget }
import ../../share/mass { Growth }
import ../../share/part { Part }
import ../../share/revision { Change, Revision }
import ../../share/units { grams }
import ./mass_bar { VerdictBadge }
import ./preview_tables { PartsTable, RevisionTable }

pub view RevisionPreview(planned: Revision, growth: Growth, before: Budget) {
  var only_changes = false
  live after = Budget(planned.parts(), growth, before.booked)
  live shown = planned.rows
    .filter(row => not @only_changes or row.change() is not :unchanged)
    .sorted_by(row => row.position)

  <div class="preview stack">
    <p class="counts">{counts(planned)}</p>
    <p class="totals">
      "Likely total: from {grams(before.likely)} to "<b>{grams(@after.likely)}</b>
    </p>
    <p class="outlook"><VerdictBadge verdict={@after.verdict()}/>" {outlook(@after)}"</p>
  </div>
  <WeighedWarning
    parts={planned.removed.filter(it => it.details.stage is :weighed)}
    fate="be removed"
  />
  <WeighedWarning parts={planned.unweighed()} fate="stop being weighed"/>
  <label><input type="checkbox" checked={edit @only_changes}/>"Show only the changes"</label>
  <div class="stack revised"><RevisionTable revised={@shown}/></div>
  if not planned.removed.is_empty() {
    <div class="stack removed">
      <h3>"Parts to be removed"</h3>
      <PartsTable parts={planned.removed.map(it => it.details)} label="Parts to be removed"/>
    </div>
  }
}

fn counts(planned: Revision) -> Text {
  kinds = Change.all.map(kind => "{planned.rows.count(row => row.change() == kind)} {kind.name}")
  "{kinds.join(", ")}, {planned.removed.size} removed"
}

fn outlook(totals: Budget) -> Text {
  (spare, booked) = (totals.spare(), grams(totals.booked))
  if totals.booked == 0 { return "No mass is booked." }
  if spare < 0 {
    return "Likely to be {grams(-spare)} over the {booked} booked."
  }

  "Likely to have {grams(spare)} spare of the {booked} booked."
}

view WeighedWarning(parts: List<Part>, fate: Str) {
  if not parts.is_empty() {
    <p class="alert warning names">
      "{parts.size.with_noun("weighed part", "weighed parts")} would {fate}: {parts.map(it => it.details.name).join(", ")}."
    </p>
  }
}
