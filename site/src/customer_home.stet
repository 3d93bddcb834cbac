// A customer's satellites, and the launches that they can ask for a place on.
import icons { Icon }
import locale
import router
import ../../share/units { growth_text, kilograms }
import ../../src/launches { Offer }
import ../../src/satellites { Summary }
import ./form_dialog { FormButtons, FormDialog }
import ./layout { Field }
import ./mass_bar { MassBar, VerdictBadge, margin_text }

pub view CustomerHome(own: List<Summary>, offers: List<Offer>) {
  <title>"Your satellites"</title>
  <h1>"Your satellites"</h1>
  if own.is_empty() {
    <div class="empty">
      <Icon name={icons.satellite}/>
      <p>"Ask for a place on a launch below, and you can start listing parts at once."</p>
      <p>"If your team already has a satellite here, ask the broker to add you to it."</p>
    </div>
  } else {
    <div class="tiles">
      for satellite in own { <SatelliteTile satellite={satellite}/> }
    </div>
  }
  <section>
    <h2>"Upcoming launches"</h2>
    if offers.is_empty() { <p class="muted">"The broker hasn't announced any."</p> }
    <ul class="list offers">
      for offer in offers { <OfferRow offer={offer}/> }
    </ul>
  </section>
}

view SatelliteTile(satellite: Summary) {
  Summary { id, details, launch, booking, budget, .. } = satellite

  <a class="card stack tile" href="/satellites/{id}" aria-label={details.name}>
    <div class="row">
      <h2>{details.name}</h2>
      <span class="end"><VerdictBadge verdict={budget.verdict()}/></span>
    </div>
    <p class="muted">"{launch.name} · {locale.date(launch.date)}"</p>
    <MassBar budget={budget}/>
    <p class="figures">
      <b>"{kilograms(budget.likely)} likely"</b>
      if budget.booked > 0 { " of {kilograms(budget.booked)} · {margin_text(budget)}" }
    </p>
    if booking.request is some(request) {
      <p class="status primary">"Waiting for the broker to decide on {kilograms(request.extra)}"</p>
    }
  </a>
}

view OfferRow(offer: Offer) {
  var is_asking = false

  <li>
    <div>
      <b>{offer.name}</b>
      <small>"{offer.rocket} · {locale.date(offer.date)} · Adds {growth_text(offer.growth)}"</small>
    </div>
    <button aria-label="Ask for a place on {offer.name}" on.click={@is_asking = true}>
      "Ask for a place"
    </button>
    if @is_asking {
      <PlaceDialog offer={offer} on.close={@is_asking = false}/>
    }
  </li>
}

view PlaceDialog(offer: Offer, on.close) {
  <FormDialog title="Ask for a place on {offer.name}" on.close={on.close()}>
    <form
      on.submit={
        id = await Server.satellites.start(offer.id, form)
        router.push("/satellites/{id}")
      }
    >
      <Field label="Satellite's name" name="name" required autofocus autocomplete="off"/>
      <Field label="Organization" name="customer" required autocomplete="organization"/>
      <Field label="Mass to book (kg)" name="mass" inputmode="decimal" required autocomplete="off"/>
      <label>"Note for the broker (optional)" <textarea name="reason"></textarea></label>
      <FormButtons submit="Send request" on.cancel={on.close()}/>
    </form>
  </FormDialog>
}
