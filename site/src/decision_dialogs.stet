// The forms in which a broker decides about a booking.
import calls { Seen }
import ../../share/mass { TypedMass }
import ../../share/units { kilograms, typed_kilograms }
import ../../src/decisions
import ../../src/records { Note }
import ../../src/satellites { Booking, Summary }
import ./deciding { decide_once }
import ./form_dialog { FormButtons, FormDialog }
import ./layout { Field }

pub view GrantDialog(satellite: Summary, asked: Int, unbooked: Int, on.close) {
  live decision = calls.deciding_on(satellite.booking)

  // This doesn't follow `unbooked`, or another grant could change the amount under the pointer.
  var suggested = typed_kilograms(min(asked, unbooked))

  fn grant(seen: Seen<Booking>, mass: TypedMass, note: Note) {
    await decide_once(() => await Server.decisions.grant(seen, mass, note), () => await on.close())
  }

  <FormDialog title="Grant mass to {satellite.details.name}" on.close={on.close()}>
    <form on.submit={await grant(@decision.seen, form)}>
      <p>
        "They asked for {kilograms(asked)}, and {kilograms(unbooked)} is unbooked. Granting less also closes the request."
      </p>
      <Field
        label="Mass to grant (kg)"
        name="mass"
        value={@suggested}
        inputmode="decimal"
        required
        autofocus
        autocomplete="off"
      />
      <NoteField/>
      <FormButtons submit="Grant" on.cancel={on.close()}/>
    </form>
  </FormDialog>
}

pub view DeclineDialog(satellite: Summary, asked: Int, on.close) {
  live decision = calls.deciding_on(satellite.booking)

  fn decline(seen: Seen<Booking>, note: Note) {
    await decide_once(() => await Server.decisions.decline(seen, note), () => await on.close())
  }

  <FormDialog title="Decline {kilograms(asked)} for {satellite.details.name}" on.close={on.close()}>
    <form on.submit={await decline(@decision.seen, form)}>
      <NoteField/>
      <FormButtons submit="Decline" on.cancel={on.close()}/>
    </form>
  </FormDialog>
}

pub view CancelDialog(satellite: Summary, on.close) {
  live decision = calls.deciding_on(satellite.booking)

  fn cancel_booking(seen: Seen<Booking>, note: Note) {
    await decide_once(
      () => await Server.decisions.cancel_booking(seen, note),
      () => await on.close(),
    )
  }

  <FormDialog title="Cancel the booking for {satellite.details.name}?" on.close={on.close()}>
    <form on.submit={await cancel_booking(@decision.seen, form)}>
      <p>
        "All {kilograms(satellite.booking.booked)} becomes unbooked. The team keeps its parts list, and can ask for a place again."
      </p>
      if satellite.booking.request is some(request) {
        <p>"Its open request for {kilograms(request.extra)} will be closed too."</p>
      }
      <NoteField/>
      <footer>
        <button class="danger">"Cancel the booking"</button>
        <button type="button" on.click={on.close()}>"Keep it"</button>
      </footer>
    </form>
  </FormDialog>
}

pub view NoteField() {
  <label>"Note for the customer (optional)" <textarea name="note"></textarea></label>
}
