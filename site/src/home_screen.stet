// The first screen, which depends on who is signed in.
import ../../src/account
import ../../src/launches
import ../../src/satellites
import ./broker_home { BrokerHome }
import ./customer_home { CustomerHome }
import ./layout { Shell }

view Home() at "/" in Shell {
  live is_broker = await Server.account.is_broker()
  live own = await Server.satellites.mine()
  live offers = await Server.launches.offers()

  if @is_broker { <BrokerHome/> } else { <CustomerHome own={@own} offers={@offers}/> }
}
