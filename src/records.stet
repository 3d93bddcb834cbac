// The rows that the server saves. A form shows the message that follows each `where`.
import time
import ../share/mass { Grams, Growth }
import ../share/part { Parts }

pub type UserName = Text
  where not it.is_blank() and it.char_count() <= 100, "Enter a name of up to 100 characters."

pub type Name = Text
  where not it.is_blank() and it.char_count() <= 60, "Enter a name of up to 60 characters."

pub type Note = Text where it.char_count() <= 500, "Keep this to 500 characters."

// What every customer may know about a launch.
pub data Launch { name: Name, rocket: Name, date: time.Date, growth: Growth }

// Bookings stay open to the end of the launch day, in UTC.
pub fn Launch.is_open(self, now: Moment) -> Bool {
  // The rules call this too, so only this claim would notice a mistake in it.
  claim if 0 <= now.ms() and time.date(now).year < 9999 {
    result == (now.ms() < (@date.day_number() + 1) * 24 * 60 * 60 * 1000)
  }

  time.date(now) <= @date
}

// How full a launch's rocket is. Customers could work out each other's bookings from this, so it's
// kept apart from the Launch.
pub data Load { capacity: Grams, booked: Grams = 0 } where booked <= capacity

pub fn Load.unbooked(self) -> Grams { @capacity - @booked }

// A team's wish for `extra` grams on top of what it has booked.
pub data Request { extra: Grams, reason: Note, asked_at: Moment }

// A new satellite has no mass booked, so its first booking is a request like any other.
pub data Satellite {
  name: Name,
  customer: Name,
  launch_id: Text,
  booked: Grams = 0,
  request: Request? = none,
}

// How many satellites with no booking one customer can have before they're refused another. Anyone
// can be a customer, and all their satellites are on the brokers' screens.
pub const max_unbooked_satellites = 100

pub data PartList { parts: Parts = [], last_number: Int = 0 }

// A satellite's listed mass and likely total, at the end of a day in UTC.
pub data Point { day: time.Date, listed: Size, likely: Size }

// The oldest point is first. `updated_on` is when the parts were last saved, if that's known.
pub data Trend { points: List<Point> = [], updated_on: time.Date? = none }

// A move has its launches' names as they were then, and the new one's percentages.
pub type Event =
  | asked(Grams)
  | withdrew(Grams)
  | granted(grams: Grams, asked: Grams)
  | declined(Grams)
  | gave_back(Grams)
  | canceled(Grams)
  | set_growth(Growth)
  | moved(from: Name, to: Name, growth: Growth)

// How many grams it adds to the booking.
pub table Event.gain(self) -> Int {
  :granted(grams, _)                    => grams
  :gave_back(grams) or :canceled(grams) => -grams
  else                                  => 0
}

// One line of a satellite's history.
pub data Entry { at: Moment, user_id: Text, event: Event, note: Note }

// Someone's place on a satellite's team. An account's address never changes, so this keeps a copy.
pub data Seat { email: Text }
