// A launch's growth percentages, and what changing them would do to its customers.
import calls
import editing { Draft }
import ../../share/mass { Growth, Stage }
import ../../share/units { percent }
import ../../src/launches { Offer }
import ../../src/manifests { Impact }
import ./form_dialog { FormButtons, FormDialog }
import ./layout { Field }
import ./mass_bar { VerdictBadge, margin_text }

pub view GrowthRow(launch: Offer) {
  var is_editing = false

  <div class="row growth">
    <ul class="legend" aria-label="Growth allowance">
      for stage in Stage.all {
        <li>
          <i class="fill-{stage.name}"></i>
          "{stage.label} "
          <b>"+{percent(launch.growth.rate(stage))}"</b>
        </li>
      }
    </ul>
    if launch.is_open {
      <button class="end" on.click={@is_editing = true}>"Set growth percentages"</button>
    }
  </div>
  if @is_editing {
    <GrowthDialog launch={launch} on.close={@is_editing = false}/>
  }
}

view GrowthDialog(launch: Offer, on.close) {
  var draft = Draft.of(launch.growth)

  <FormDialog title="Growth percentages" on.close={on.close()}>
    <form
      edits={edit @draft}
      key={launch.id}
      on.submit={
        await Server.launches.set_growth(launch.id, form)
        on.close()
      }
    >
      <p>"Each part's mass is raised by the percentage for its stage, and rounded up to a gram."</p>
      <div class="trio">
        <Field
          label="Estimated (%)"
          value={edit @draft.estimated}
          inputmode="decimal"
          required
          autofocus
        />
        <Field label="Calculated (%)" value={edit @draft.calculated} inputmode="decimal" required/>
        <Field label="Weighed (%)" value={edit @draft.weighed} inputmode="decimal" required/>
      </div>
      if @draft.value() is some(growth) { <Preview launch_id={launch.id} growth={growth}/> }
      <FormButtons submit="Save" on.cancel={on.close()}/>
    </form>
  </FormDialog>
}

view Preview(launch_id: Text, growth: Growth) {
  live fetched = Server.manifests.try_growth(launch_id, growth)
  live impacts = calls.keep_previous(@fetched)

  if not (growth.estimated >= growth.calculated >= growth.weighed) {
    <p class="alert warning">
      "This adds more to a part that's better known. Is that what you mean?"
    </p>
  }
  if @impacts.value is some(shown) and not shown.is_empty() {
    <ul class="list impacts" aria-label="With these percentages">
      for impact in shown { <ImpactRow impact={impact}/> }
    </ul>
  }
}

view ImpactRow(impact: Impact) {
  <li>
    <div>{impact.name}</div>
    <span class="number">{margin_text(impact.budget)}</span>
    <VerdictBadge verdict={impact.budget.verdict()}/>
  </li>
}
