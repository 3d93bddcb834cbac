// The forms that add, edit and weigh a part.
import calls
import editing { Draft }
import widgets/toasts
import ../../share/mass { Growth, Stage }
import ../../share/part { Part, PartDetails, Subsystem }
import ../../share/units { grams, percent }
import ../../src/parts
import ./form_dialog { FormButtons, FormDialog }
import ./layout { Field }

pub view AddPartDialog(id: Text, growth: Growth, on.close) {
  var draft = Draft<PartDetails>.blank()

  <FormDialog title="Add a part" on.close={on.close()}>
    <form
      edits={edit @draft}
      key={id}
      on.submit={
        await Server.parts.add(id, form)
        form.reset()
        on.close()
      }
    >
      <PartFields details={edit @draft} growth={growth}/>
      <FormButtons submit="Add" on.cancel={on.close()}/>
    </form>
  </FormDialog>
}

pub view EditPartDialog(id: Text, line: Part, growth: Growth, on.close) {
  var draft = Draft.of(line.details)

  <FormDialog title="Edit a part" on.close={on.close()}>
    <form
      edits={edit @draft}
      key={line.number}
      on.submit={
        await Server.parts.update(id, line.number, form)
        on.close()
      }
    >
      <PartFields details={edit @draft} growth={growth}/>
      <FormButtons submit="Save" on.cancel={on.close()}/>
    </form>
  </FormDialog>
}

view PartFields(edit details: Draft<PartDetails>, growth: Growth) {
  <div class="pair">
    <Field label="Name" value={edit @details.name} required autofocus autocomplete="off"/>
    <label>
      "Subsystem"
      <select value={edit @details.subsystem}>
        for subsystem in Subsystem.all {
          <option value={subsystem.name}>{subsystem.label}</option>
        }
      </select>
    </label>
    <Field label="Mass of one (g)" value={edit @details.grams_each} inputmode="numeric" required/>
    <Field label="Quantity" value={edit @details.quantity} inputmode="numeric" required/>
  </div>
  <fieldset class="stages">
    <legend>"How well is its mass known?"</legend>
    for stage in Stage.all {
      <label>
        <input
          type="radio"
          name="stage"
          aria-label={stage.label}
          value={stage.name}
          checked={edit @details.stage}
        />
        <span>"{stage.label}, +{percent(growth.rate(stage))}"<small>{stage.meaning}</small></span>
      </label>
    }
  </fieldset>
  if @details.value() is some(typed) {
    listed = typed.listed()
    allowance = mass.allowance(listed, growth.rate(typed.stage))
    <p class="preview">
      "{grams(listed)} + {grams(allowance)} allowance = {grams(listed + allowance)}"
    </p>
  }
}

pub view WeighDialog(id: Text, line: Part, growth: Growth, on.close) {
  live decision = calls.deciding_on(line)
  live details = line.details

  <FormDialog title="Weigh {@details.name}" on.close={on.close()}>
    <form
      on.submit={
        await Server.parts.weigh(id, @decision.seen, form)
        toasts.show("The weight is recorded.", kind: :success)
        on.close()
      }
    >
      <p>
        "It's listed as {@details.quantity} × {grams(@details.grams_each)}, {@details.stage.name}. Once it's weighed, its allowance is {percent(growth.weighed)}."
      </p>
      <Field
        label="Weighed mass of one (g)"
        name="grams_each"
        inputmode="numeric"
        required
        autofocus
        autocomplete="off"
      />
      <FormButtons submit="Record weight" on.cancel={on.close()}/>
    </form>
  </FormDialog>
}
