// The first screen.
import locale
import ./layout { Shell }
import ../../src/launches

view Home() at "/" in Shell {
  live offers = await Server.launches.offers()

  <h1>"Launches"</h1>
  <ul class="list">
    for offer in @offers { <li>"{offer.name}, {locale.date(offer.date)}"</li> }
  </ul>
}
