// A rocket on its side, whose length is its capacity, with a band for each booking.
import ../../share/budget { Verdict }
import ../../share/units { kilograms }
import ../../src/manifests { Manifest }
import ../../src/satellites { Summary }
import ./mass_bar { percent_of, tone }

// The room that's left on a rocket. A Manifest's own methods would stay on the server.
pub fn unbooked_on(manifest: Manifest) -> Int { manifest.capacity - manifest.booked }

pub view Rocket(manifest: Manifest) {
  label = "{kilograms(manifest.booked)} booked of {kilograms(manifest.capacity)}"

  <div class="rocket" role="img" aria-label={label}>
    <svg viewBox="0 0 30 60" preserveAspectRatio="none">
      <path d="M30 0 14 12V20L0 14V46L14 40V48L30 60Z"/>
    </svg>
    <div class="hold">
      for (satellite, start) in bands(manifest) key satellite.id {
        booked = satellite.booking.booked
        <span
          class="band band-{tone(satellite.budget.verdict())}"
          style.left="{percent_of(start, manifest.capacity)}%"
          style.width="{percent_of(booked, manifest.capacity)}%"
          data-tip="{satellite.details.name}: {kilograms(booked)}"
        >
          <span>{satellite.details.name}</span>
          <i class="divider"></i>
        </span>
      }
    </div>
    <svg class="nose" viewBox="0 0 60 60" preserveAspectRatio="none">
      <path d="M0 0C25 0 48 14 60 30 48 46 25 60 0 60Z"/>
    </svg>
  </div>
}

// Each booked satellite, with the grams that are drawn before it. Bands that are placed by those
// can't drift as their widths are rounded. A booking of under a fiftieth of the rocket may have to
// share a pixel, so those are gathered by color.
fn bands(manifest: Manifest) -> List<(Summary, Int)> {
  in_order = manifest.satellites.filter(it => it.booking.booked > 0).sorted_by(it => {
    is_small = it.booking.booked * 50 < manifest.capacity
    (is_small, if is_small { color_order(it.budget.verdict()) } else { 0 })
  })

  var placed = List<(Summary, Int)>(), start = 0
  for satellite in in_order {
    placed.push((satellite, start))
    start += satellite.booking.booked
  }

  placed
}

// The more a color warns of, the later it comes, so that nothing is drawn over red.
table color_order(verdict: Verdict) -> Int {
  :no_booking or :no_parts => 0
  :within                  => 1
  :likely_over             => 2
  :already_over            => 3
}

pub view RocketLegend() {
  <ul class="legend" aria-label="Colors">
    for verdict in [Verdict.within, :likely_over, :already_over, :no_parts] {
      <li><i class="band-{tone(verdict)}"></i>{verdict.label}</li>
    }
    <li><i></i>"Unbooked"</li>
  </ul>
}
