// A satellite's booking, and what its team can do about it.
import calls { Seen }
import icons { Icon }
import widgets/relative_time { RelativeTime }
import widgets/toasts
import ../../share/mass { TypedMass }
import ../../share/units { kilograms, typed_kilograms }
import ../../src/bookings
import ../../src/history { History }
import ../../src/records { Note }
import ../../src/satellites { Booking, Summary }
import ./deciding { decide_once }
import ./decision_dialogs { CancelDialog }
import ./form_dialog { FormButtons, FormDialog }
import ./history_panel { HappeningText }
import ./layout { Field }

// With no request open, it shows what happened last, so that a team sees the broker's answer.
pub view BookingCard(satellite: Summary, past: History) {
  <div class="card stack booking">
    <h2><Icon name={icons.ticket}/>"Booking"</h2>
    <p class="position">{position(satellite)}</p>
    if satellite.booking.request is some(request) {
      <div class="alert primary request">
        <div>
          <b>"Asked for {kilograms(request.extra)}"</b>
          " · "<RelativeTime at={request.asked_at} is_past={true}/>
          if not request.reason.is_blank() { <p class="quoted">{request.reason}</p> }
        </div>
      </div>
    } else if past.latest.first() is some(happening) {
      <div class="alert latest"><HappeningText happening={happening}/></div>
    }
    if satellite.is_on_team {
      if past.has_had_booking and satellite.booking.booked == 0 {
        <p class="kept muted">
          "This satellite has had a booking, so it's kept as a record. The broker can delete it."
        </p>
      }
      <TeamButtons satellite={satellite}/>
    } else {
      <BrokerButtons satellite={satellite}/>
    }
  </div>
}

fn position(satellite: Summary) -> Text {
  spare = satellite.budget.spare()
  if not satellite.launch.is_open {
    return "The launch date has passed, so the booking is closed."
  }

  if satellite.booking.booked == 0 { return "No mass is held until the broker grants a request." }
  if spare < 0 {
    return "It would take {kilograms(-spare)} more to cover the likely final mass."
  }

  if spare == 0 { return "The likely final mass needs all of the booking." }
  "Up to {kilograms(spare)} could be given back. The likely final mass needs the rest."
}

view BrokerButtons(satellite: Summary) {
  var is_canceling = false

  <div class="row">
    if satellite.booking.request is not none {
      <a class="button primary" href="/launches/{satellite.launch.id}">"Go to the requests"</a>
    }
    if satellite.launch.is_open and satellite.booking.booked > 0 {
      <button on.click={@is_canceling = true}>"Cancel booking…"</button>
    }
  </div>
  if @is_canceling {
    <CancelDialog satellite={satellite} on.close={@is_canceling = false}/>
  }
}

view TeamButtons(satellite: Summary) {
  live decision = calls.deciding_on(satellite.booking)
  live spare = satellite.budget.spare()
  var is_asking = false
  var is_giving = false

  <div class="row">
    if satellite.booking.request is not none {
      <button on.click={await Server.bookings.withdraw_request(@decision.seen)}>
        "Withdraw request"
      </button>
    } else if satellite.launch.is_open {
      <button on.click={@is_asking = true}>"Ask for more"</button>
    }
    if satellite.launch.is_open and @spare > 0 {
      <button on.click={@is_giving = true}>"Give mass back"</button>
    }
  </div>
  if @is_asking {
    <AskDialog booking={satellite.booking} shortfall={-@spare} on.close={@is_asking = false}/>
  }
  if @is_giving {
    <GiveBackDialog booking={satellite.booking} spare={@spare} on.close={@is_giving = false}/>
  }
}

view AskDialog(booking: Booking, shortfall: Int, on.close) {
  live decision = calls.deciding_on(booking)

  fn ask_for_more(seen: Seen<Booking>, mass: TypedMass, reason: Note) {
    await decide_once(
      () => await Server.bookings.ask_for_more(seen, mass, reason),
      () => await on.close(),
    )
  }

  <FormDialog title="Ask for more mass" on.close={on.close()}>
    <form on.submit={await ask_for_more(@decision.seen, form)}>
      <p>
        "You have {kilograms(booking.booked)}. The broker can grant all or part of what you ask for."
      </p>
      <Field
        label="Extra mass (kg)"
        name="mass"
        value={if shortfall > 0 { typed_kilograms(shortfall) } else { "" }}
        inputmode="decimal"
        required
        autofocus
        autocomplete="off"
      />
      <label>"Why you need it (optional)" <textarea name="reason"></textarea></label>
      <FormButtons submit="Send request" on.cancel={on.close()}/>
    </form>
  </FormDialog>
}

// The field starts empty, since giving back all that's spare shouldn't take just one key.
view GiveBackDialog(booking: Booking, spare: Int, on.close) {
  live decision = calls.deciding_on(booking)

  fn give_back(seen: Seen<Booking>, mass: TypedMass) {
    await decide_once(
      () => {
        await Server.bookings.give_back(seen, mass)
        toasts.show("Your booking has been lowered.", kind: :success)
      },
      () => await on.close(),
    )
  }

  <FormDialog title="Give mass back" on.close={on.close()}>
    <form on.submit={await give_back(@decision.seen, form)}>
      <p>
        "{kilograms(max(0, spare))} of your {kilograms(booking.booked)} is spare. What you give back can go to another customer at once, so make sure that all your parts are listed."
      </p>
      <Field
        label="Mass to give back (kg)"
        name="mass"
        inputmode="decimal"
        required
        autofocus
        autocomplete="off"
      />
      <FormButtons submit="Give it back" on.cancel={on.close()}/>
    </form>
  </FormDialog>
}
