// How a broker moves a satellite to another launch.
import calls { Seen }
import locale
import ../../share/budget { Budget }
import ../../share/part { Parts }
import ../../share/units { growth_text, kilograms }
import ../../src/decisions
import ../../src/launches { Offer }
import ../../src/records { Note }
import ../../src/satellites { Booking, Summary }
import ./deciding { decide_once }
import ./decision_dialogs { NoteField }
import ./form_dialog { FormButtons, FormDialog }

pub view MoveButton(satellite: Summary, lines: Parts) {
  var is_moving = false

  if satellite.launch.is_open or satellite.booking.booked == 0 {
    <button on.click={@is_moving = true}>"Move to another launch…"</button>
  }
  if @is_moving {
    <MoveDialog satellite={satellite} lines={lines} on.close={@is_moving = false}/>
  }
}

view MoveDialog(satellite: Summary, lines: Parts, on.close) {
  live decision = calls.deciding_on(satellite.booking)
  live offers = Server.launches.offers()
  live others = (@offers else []).filter(it => it.id != satellite.launch.id)
  var chosen_id = ""
  live chosen = @others.first_where(it => it.id == @chosen_id)

  fn move_satellite(seen: Seen<Booking>, launch_id: Text, note: Note) {
    await decide_once(
      () => await Server.decisions.move_satellite(seen, launch_id, note),
      () => await on.close(),
    )
  }

  <FormDialog
    title="Move {satellite.details.name} from {satellite.launch.name}"
    on.close={on.close()}
  >
    <form on.submit={await move_satellite(@decision.seen, form)}>
      <label>
        "New launch"
        <select
          name="launch_id"
          value={@chosen?.id else ""}
          on.change={@chosen_id = value}
          required
          autofocus
        >
          <option value="">"Choose a launch"</option>
          for offer in @others {
            <option value={offer.id}>"{offer.name} · {locale.date(offer.date)}"</option>
          }
        </select>
      </label>
      if @chosen is some(launch) {
        <Consequences satellite={satellite} lines={lines} launch={launch}/>
      } else if @offers is not none and @others.is_empty() {
        <p class="alert">"No other launch is open."</p>
      }
      <NoteField/>
      <FormButtons submit="Move" on.cancel={on.close()}/>
    </form>
  </FormDialog>
}

view Consequences(satellite: Summary, lines: Parts, launch: Offer) {
  booked = satellite.booking.booked
  after = Budget(lines, launch.growth, booked)

  <div class="preview stack move" role="status">
    if booked > 0 {
      <p>"Its booking of {kilograms(booked)} moves to {launch.name}."</p>
    } else {
      <p>"It has no mass booked."</p>
    }
    if satellite.booking.request is some(request) {
      <p>"Its open request for {kilograms(request.extra)} moves with it."</p>
    }
    <p>
      "Its likely total is {kilograms(satellite.budget.likely)} now, and "
      <b>{kilograms(after.likely)}</b>
      " on {launch.name}, which adds {growth_text(launch.growth)}."
    </p>
    if after.is_over() {
      <p class="warning">"That's {kilograms(-after.spare())} over its booking."</p>
    }
  </div>
}
