// How a broker deletes a satellite that has no mass booked.
import calls
import router
import widgets/dialog
import ../../share/units { kilograms }
import ../../src/decisions { Deletion }
import ../../src/satellites { Summary }

pub view DeleteButton(satellite: Summary) {
  live decision =
    calls.deciding_on(Deletion { booking: satellite.booking, history_size: satellite.history_size })

  action delete() {
    skip if running

    question = "Delete {satellite.details.name} ({satellite.details.customer})?"
    if await dialog.confirm(
      question,
      detail: losses(satellite),
      accept: "Delete",
      is_destructive: true,
    ) {
      await Server.decisions.delete_satellite(@decision.seen)
      router.replace("/launches/{satellite.launch.id}")
    }
  }

  if satellite.booking.booked == 0 {
    <button class="ghost" on.click={delete()}>"Delete satellite…"</button>
  }
}

fn losses(satellite: Summary) -> Text {
  var text = "Its parts, its history and its team go too."
  if satellite.booking.request is some(request) {
    text += " So does its open request for {kilograms(request.extra)}."
  }

  if satellite.has_had_booking {
    text += " It once had a booking, and the record of that will be lost."
  }

  "{text} This can't be undone."
}
