// The first screen.
import ../../src/launches
import ../../src/satellites
import ./customer_home { CustomerHome }
import ./layout { Shell }

view Home() at "/" in Shell {
  live own = await Server.satellites.mine()
  live offers = await Server.launches.offers()

  <CustomerHome own={@own} offers={@offers}/>
}
