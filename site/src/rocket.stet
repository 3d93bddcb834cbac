// A rocket on its side, whose length is its capacity, with a band for each booking.
import ../../share/budget { Verdict }
import ../../share/units { kilograms }
import ../../src/manifests { Manifest }
import ./mass_bar { percent_of, tone }

pub view Rocket(manifest: Manifest) {
  label = "{kilograms(manifest.booked)} booked of {kilograms(manifest.capacity)}"

  <div class="rocket" role="img" aria-label={label}>
    <svg viewBox="0 0 30 60" preserveAspectRatio="none">
      <path d="M30 0 14 12V20L0 14V46L14 40V48L30 60Z"/>
    </svg>
    <div class="hold">
      for satellite in manifest.satellites if satellite.booking.booked > 0 {
        booked = satellite.booking.booked
        <span
          class="band band-{tone(satellite.budget.verdict())}"
          style.width="{percent_of(booked, manifest.capacity)}%"
          data-tip="{satellite.details.name}: {kilograms(booked)}"
        >
          <span>{satellite.details.name}</span>
          <i class="divider"></i>
        </span>
      }
    </div>
    <svg class="nose" viewBox="0 0 60 60" preserveAspectRatio="none">
      <path d="M0 0C25 0 48 14 60 30 48 46 25 60 0 60Z"/>
    </svg>
  </div>
}

pub view RocketLegend() {
  <ul class="legend" aria-label="Colors">
    for verdict in [Verdict.within, :likely_over, :already_over, :no_parts] {
      <li><i class="band-{tone(verdict)}"></i>{verdict.label}</li>
    }
    <li><i></i>"Unbooked"</li>
  </ul>
}
