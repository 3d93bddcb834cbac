// How a team renames or deletes its satellite.
import calls
import editing { Draft }
import icons { Icon }
import router
import widgets/dialog
import widgets/menus
import ../../share/units { kilograms }
import ../../src/satellites { SatelliteDetails, Summary }
import ./form_dialog { FormButtons, FormDialog }
import ./layout { Field }

pub view SatelliteMenu(satellite: Summary, has_had_booking: Bool) {
  live decision = calls.deciding_on(satellite.booking)
  var is_renaming = false

  action delete() {
    skip if running

    question = "Delete {satellite.details.name}?"
    var detail = "Its parts, its history and its trend go too, for the whole team."
    if satellite.booking.request is some(request) {
      detail += " So does its open request for {kilograms(request.extra)}."
    }

    detail += " This can't be undone."
    if await dialog.confirm(question, detail: detail, accept: "Delete", is_destructive: true) {
      await Server.satellites.delete(@decision.seen)
      router.replace("/")
    }
  }

  <menus.Menu aria-label="More" class="icon">
    view label() { <Icon name={icons.ellipsis}/> }
    <menus.MenuItem on.click={@is_renaming = true}>"Rename…"</menus.MenuItem>
    if not has_had_booking {
      <menus.MenuItem on.click={delete()}>"Delete…"</menus.MenuItem>
    }
  </menus.Menu>
  if @is_renaming {
    <RenameDialog id={satellite.id} details={satellite.details} on.close={@is_renaming = false}/>
  }
}

view RenameDialog(id: Text, details: SatelliteDetails, on.close) {
  var draft = Draft.of(details)

  <FormDialog title="Rename the satellite" on.close={on.close()}>
    <form
      edits={edit @draft}
      key={id}
      on.submit={
        await Server.satellites.rename(id, form)
        on.close()
      }
    >
      <Field label="Satellite's name" value={edit @draft.name} required autofocus/>
      <Field label="Organization" value={edit @draft.customer} required/>
      <FormButtons submit="Save" on.cancel={on.close()}/>
    </form>
  </FormDialog>
}
