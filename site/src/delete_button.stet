// How a broker deletes a satellite that has no mass booked.
import calls
import router
import widgets/dialog
import ../../share/units { kilograms }
import ../../src/decisions { Deletion }
import ../../src/history { History }
import ../../src/satellites { Summary }

pub view DeleteButton(satellite: Summary, past: History) {
  live decision = calls.deciding_on(Deletion {
    booking: satellite.booking,
    history_size: past.latest.size + past.earlier,
  })

  action delete() {
    skip if running

    question = "Delete {satellite.details.name} ({satellite.details.customer})?"
    if await dialog.confirm(
      question,
      detail: losses(satellite, past),
      accept: "Delete",
      is_destructive: true,
    ) {
      await Server.decisions.delete_satellite(@decision.seen)
      router.replace("/launches/{satellite.launch.id}")
    }
  }

  if satellite.booking.booked == 0 {
    <button on.click={delete()}>"Delete satellite…"</button>
  }
}

fn losses(satellite: Summary, past: History) -> Text {
  var text = "Its parts, its history, its trend and its team go too."
  if satellite.booking.request is some(request) {
    text += " So does its open request for {kilograms(request.extra)}."
  }

  if past.has_had_booking {
    text += " It once had a booking, and the record of that will be lost."
  }

  "{text} This can't be undone."
}
