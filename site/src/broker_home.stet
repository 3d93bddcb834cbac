// The broker's launches, and what needs attention on each.
import icons { Icon }
import locale
import ../../share/units { kilograms }
import ../../src/manifests { Manifest }
import ./launch_dialogs { AddLaunchDialog }
import ./rocket { Rocket, unbooked_on }

pub view BrokerHome() {
  live loaded = Server.manifests.all()
  var is_adding = false

  <title>"Launches"</title>
  <header>
    <h1>"Launches"</h1>
    <button class="primary" on.click={@is_adding = true}>
      <Icon name={icons.plus}/>"Add a launch"
    </button>
  </header>
  if @loaded is some(every_launch) {
    if every_launch.is_empty() {
      <div class="empty">
        <Icon name={icons.rocket}/>
        <p>"Add your first launch, and customers can ask for a place on it."</p>
      </div>
    }
    <div class="tiles">
      for manifest in every_launch key manifest.launch.id { <LaunchTile manifest={manifest}/> }
    </div>
  }
  if @is_adding { <AddLaunchDialog on.close={@is_adding = false}/> }
}

view LaunchTile(manifest: Manifest) {
  launch = manifest.launch
  requests = manifest.satellites.count(it => it.booking.request is not none)
  over = manifest.satellites.count(it => it.budget.is_over())

  <a class="card stack tile" href="/launches/{launch.id}" aria-label={launch.name}>
    <div class="row">
      <h2>{launch.name}</h2>
      <div class="row end">
        if not launch.is_open { <span class="badge">"Closed"</span> }
        if over > 0 { <span class="badge warning">"{over} likely over"</span> }
        if requests > 0 {
          <span class="badge primary">{requests.with_noun("request", "requests")}</span>
        }
      </div>
    </div>
    <p class="muted">"{launch.rocket} · {locale.date(launch.date)}"</p>
    <Rocket manifest={manifest}/>
    <p class="figures">
      <b>"{kilograms(unbooked_on(manifest))} unbooked"</b>
      " of {kilograms(manifest.capacity)}"
    </p>
  </a>
}
