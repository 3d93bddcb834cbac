// The forms that add and change a launch.
import editing { Draft }
import router
import ../../src/launches { LaunchDetails }
import ./form_dialog { FormButtons, FormDialog }
import ./layout { Field }

pub view AddLaunchDialog(on.close) {
  var draft = Draft<LaunchDetails>.blank()

  <FormDialog title="Add a launch" on.close={on.close()}>
    <form
      edits={edit @draft}
      key={0}
      on.submit={
        id = await Server.launches.add(form)
        form.reset()
        router.push("/launches/{id}")
      }
    >
      <LaunchFields details={edit @draft}/>
      <FormButtons submit="Add" on.cancel={on.close()}/>
    </form>
  </FormDialog>
}

pub view EditLaunchDialog(id: Text, details: LaunchDetails, on.close) {
  var draft = Draft.of(details)

  <FormDialog title="Edit the launch" on.close={on.close()}>
    <form
      edits={edit @draft}
      key={id}
      on.submit={
        await Server.launches.update(id, form)
        on.close()
      }
    >
      <LaunchFields details={edit @draft}/>
      <FormButtons submit="Save" on.cancel={on.close()}/>
    </form>
  </FormDialog>
}

view LaunchFields(edit details: Draft<LaunchDetails>) {
  <div class="pair">
    <Field label="Name" value={edit @details.name} required autofocus autocomplete="off"/>
    <Field label="Rocket" value={edit @details.rocket} required/>
    <Field label="Launch date" type="date" value={edit @details.date} required/>
    <Field label="Capacity (kg)" value={edit @details.capacity} inputmode="decimal" required/>
  </div>
}
