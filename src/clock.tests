// Helpers for dates, and for the server's clock.
import time
import server/scenarios { checkpoint, move_clock }

pub fn day(text: Str) -> time.Date { time.Date.parse(text) else panic("that isn't a date") }

// Sets the server's clock to a time such as "2027-03-20T23:59:00Z".
pub fn set_clock(text: Str) {
  moment = time.parse(text) else panic("that isn't a time")
  move_clock(Duration.from_ms(moment.ms() - checkpoint().at))
}
