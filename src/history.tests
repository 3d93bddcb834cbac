import server/scenarios
import ../share/mass { Kilograms }
import ./account { joined, signed_in }
import ./bookings
import ./decisions { book }
import ./launches { add_launch }
import ./main { play }
import ./satellites { seen }

with scenarios

test "a history gives its latest 200 entries, newest first, and counts the rest" {
  play(() => {
    (broker, ann) = (signed_in("admin"), joined("ann"))
    launch = add_launch(broker)
    (kite, hawk) = (book(broker, ann, launch, "Kite", 50), book(broker, ann, launch, "Hawk", 7))
    for grams in 1..=201 {
      ann.send(Server.bookings.give_back(seen(ann, kite), Kilograms.units(grams)))
    }

    // The request, the grant and the first gram that was given back are left out.
    History { latest, earlier, .. } = ann.send(Server.history.of_satellite(kite))
    expect earlier == 3
    expect latest.map(it => it.number) == List.filled_by(200, i => 203 - i)
    expect latest.map(it => it.event) == List.filled_by(200, i => Event.gave_back(201 - i))

    short = ann.send(Server.history.of_satellite(hawk))
    expect short.earlier == 0
    expect short.latest.map(it => "{it.number} {it.who}") == ["2 Admin", "1 ann"]
  })
}
