// One launch, as a broker sees it. For anyone else the query is refused.
import locale
import router
import widgets/dialog
import ../../share/budget { Budget }
import ../../share/units { kilograms }
import ../../src/launches
import ../../src/manifests { Manifest }
import ./growth_settings { GrowthRow }
import ./launch_dialogs { EditLaunchDialog }
import ./layout { Shell }
import ./manifest_table { ManifestTable }
import ./requests { Requests }
import ./rocket { Rocket, RocketLegend, unbooked_on }

view LaunchScreen(id: Text) at "/launches/{id}" in Shell {
  live manifest = await Server.manifests.of_launch(id)
  live launch = @manifest.launch
  var is_editing = false

  fn remove() {
    if await dialog.confirm("Remove {@launch.name}?", accept: "Remove", is_destructive: true) {
      await Server.launches.remove(id)
      router.replace("/")
    }
  }

  <title>{@launch.name}</title>
  <header>
    <hgroup>
      <h1>{@launch.name}</h1>
      <p>"{@launch.rocket} · {locale.date(@launch.date)}"</p>
    </hgroup>
    if @manifest.satellites.is_empty() {
      <button class="ghost" on.click={await remove()}>"Remove launch"</button>
    }
    <button on.click={@is_editing = true}>"Edit launch"</button>
  </header>
  if @is_editing {
    <EditLaunchDialog id={id} details={@manifest.details} on.close={@is_editing = false}/>
  }
  if not @launch.is_open {
    <p class="alert">
      "The launch date has passed, so bookings are closed. If it has slipped, set the new date."
    </p>
  }
  <LoadCard manifest={@manifest}/>
  <Requests manifest={@manifest}/>
  <section>
    <h2>"Satellites"</h2>
    <GrowthRow launch={@launch}/>
    <ManifestTable aboard={@manifest.satellites}/>
  </section>
}

view LoadCard(manifest: Manifest) {
  // A satellite with no booking isn't flying, so its parts don't count toward the rocket.
  flying = manifest.satellites.filter(it => it.booking.booked > 0)
  unlisted = flying.count(it => it.budget.verdict() is :no_parts)

  <div class="card stack load">
    <dl class="stats">
      <div><dt>"Capacity"</dt><dd>{kilograms(manifest.capacity)}</dd></div>
      <div><dt>"Booked"</dt><dd>{kilograms(manifest.booked)}</dd></div>
      <div><dt>"Unbooked"</dt><dd>{kilograms(unbooked_on(manifest))}</dd></div>
      <div>
        <dt>"Likely mass aboard"</dt>
        <dd>{kilograms(flying.sum(it => mass_aboard(it.budget)))}</dd>
        if unlisted > 0 {
          <dd>
            "{unlisted.with_noun("satellite with no parts is counted at its booking", "satellites with no parts are counted at their bookings")}"
          </dd>
        }
      </div>
    </dl>
    <Rocket manifest={manifest}/>
    <RocketLegend/>
  </div>
}

fn mass_aboard(totals: Budget) -> Int {
  if totals.verdict() is :no_parts { totals.booked } else { totals.likely }
}
