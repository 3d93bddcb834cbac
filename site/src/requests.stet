// The requests that a broker has to decide on one launch.
import widgets/relative_time { RelativeTime }
import ../../share/units { kilograms }
import ../../src/manifests { Manifest }
import ../../src/records { Request }
import ../../src/satellites { Summary }
import ./decision_dialogs { DeclineDialog, GrantDialog }
import ./mass_bar { margin_text }
import ./rocket { unbooked_on }

pub view Requests(manifest: Manifest) {
  unbooked = unbooked_on(manifest)
  oldest_first = manifest.satellites
    .filter_map(it => some((it, try it.booking.request)))
    .sorted_by(((_, request)) => request.asked_at)
  wanted = oldest_first.sum(((_, request)) => request.extra)

  if not oldest_first.is_empty() {
    <section class="requests">
      <h2>"Requests"</h2>
      if wanted > unbooked {
        <p class="alert warning">
          "{kilograms(wanted)} has been asked for, which is {kilograms(wanted - unbooked)} more than is unbooked."
        </p>
      }
      <ul class="list">
        for (satellite, request) in oldest_first key satellite.id {
          <RequestRow satellite={satellite} request={request} unbooked={unbooked}/>
        }
      </ul>
    </section>
  }
}

view RequestRow(satellite: Summary, request: Request, unbooked: Int) {
  live name = satellite.details.name
  var is_granting = false
  var is_declining = false

  <li>
    <div>
      <p class="sentence">
        <a href="/satellites/{satellite.id}">{@name}</a>
        if satellite.booking.booked == 0 {
          " asks for a place, with "<b>{kilograms(request.extra)}</b>
        } else {
          " asks for "<b>"{kilograms(request.extra)} more"</b>
        }
      </p>
      if not request.reason.is_blank() { <p class="quoted">{request.reason}</p> }
      <small>"{context(satellite)} · "<RelativeTime at={request.asked_at} is_past={true}/></small>
    </div>
    if satellite.launch.is_open {
      <button
        class="primary"
        aria-label="Grant {@name}"
        disabled={unbooked == 0}
        on.click={@is_granting = true}
      >
        "Grant…"
      </button>
    }
    <button aria-label="Decline {@name}" on.click={@is_declining = true}>"Decline…"</button>
    if @is_granting {
      <GrantDialog
        satellite={satellite}
        asked={request.extra}
        unbooked={unbooked}
        on.close={@is_granting = false}
      />
    }
    if @is_declining {
      <DeclineDialog satellite={satellite} asked={request.extra} on.close={@is_declining = false}/>
    }
  </li>
}

fn context(satellite: Summary) -> Text {
  totals = satellite.budget
  outlook = match totals.verdict() {
    _ if totals.likely == 0 => "no parts listed"
    :no_booking => "likely {kilograms(totals.likely)}"
    else => "likely {margin_text(totals)}"
  }

  "{satellite.details.customer} · {outlook}"
}
