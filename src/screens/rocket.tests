// The picture of a rocket, as it comes out in whole pixels.
import test_tabs { BoundingBox, BrowserTab, css }
import server/scenarios { TestClient }
import ../../share/mass { Kilograms, TypedMass }
import ../account { joined, signed_in }
import ../decisions { book }
import ../launches { add_launch, launch_edit }
import ../main { play }
import ../parts { add_part }

with scenarios, test_tabs

// A satellite's booking, and its one weighed part, in grams.
data Rider { booked: Int, listed: Int }

// Returns the broker, and the id of the launch.
fn launch_with(capacity: TypedMass, riders: [Rider]) -> (TestClient, Text) {
  (broker, ann) = (signed_in("admin"), joined("ann"))
  launch = add_launch(broker, capacity: capacity)
  for i, rider in riders {
    id = book(broker, ann, launch, "Sat {i.zero_pad(3)}", Kilograms.units(rider.booked))
    add_part(ann, id, "Bus", rider.listed, :weighed)
  }

  (broker, launch)
}

// How many columns of pixels the hold has, and how many of them are in each color.
data Columns { all: F64, green: F64, red: F64 }

fn columns(tab: BrowserTab) -> Columns {
  hold = tab.bounding_box(css(".hold"))
  (green, red) = (boxes(tab, ".hold .band-success"), boxes(tab, ".hold .band-danger"))
  dividers = boxes(tab, ".divider")
  middles = List.filled_by(hold.width.round().to_int() else 0, i => hold.x.round() + F64(i) + 0.5)
  colored = middles.filter(x => not covers(dividers, x))
  Columns {
    all: F64(middles.size),
    green: F64(colored.count(x => covers(green, x) and not covers(red, x))),
    red: F64(colored.count(x => covers(red, x))),
  }
}

fn boxes(tab: BrowserTab, selector: Str) -> List<BoundingBox> {
  if tab.is_visible(css(selector)) { tab.bounding_boxes(css(selector)) } else { [] }
}

fn covers(all: [BoundingBox], x: F64) -> Bool { all.any(box => box.x < x <= box.x + box.width) }

test "a rocket that's two thirds full of small bookings looks it on a phone, a fifth in red" {
  set_time_limit(5m)
  play(() => {
    riders =
      List.filled_by(100, i => Rider { booked: 2000, listed: if i % 5 == 0 { 2500 } else { 1000 } })
    (broker, launch) = launch_with(300, riders)
    for address in ["/launches/{launch}", "/"] {
      tab = broker.open_tab(address)
      tab.resize(390, 800)
      Columns { all, green, red } = columns(tab)
      expect all * 0.5 <= green + red <= all * 2.0 / 3.0 + 2.0
      expect 0.18 <= red / (green + red) <= 0.22
    }
  })
}

test "sixty small bookings on a large rocket are colored on a wide screen" {
  set_time_limit(5m)
  play(() => {
    (broker, launch) = launch_with(1000, List.filled(60, Rider { booked: 1330, listed: 1000 }))
    for address in ["/launches/{launch}", "/"] {
      tab = broker.open_tab(address)
      tab.resize(1280, 800)
      Columns { all, green, red } = columns(tab)
      expect all * 0.0798 * 0.75 <= green <= all * 0.0798 + 2.0 and red == 0.0
    }
  })
}

// Every third satellite is over. In `mixed`, the bookings run from 20 g to 6 kg.
type Fleet = few | many | mixed

fn Fleet.riders(self) -> List<Rider> {
  List.filled_by(if self is :few { 30 } else { 120 }, i => {
    booked = if self is :mixed { 20 + i * i * i / 280 } else { 1000 }
    Rider { booked, listed: if i % 3 == 0 { booked * 2 } else { booked / 2 } }
  })
}

// Dividing lines may take a quarter of a color, and its ends fall on whole pixels.
fn is_in_proportion(shown: F64, exact: F64) -> Bool {
  exact * 0.75 - 1.5 <= shown <= exact * 1.1 + 1.5
}

test "each color has its share of the rocket, however small the bookings and the screen" {
  set_time_limit(5m)
  riders = each(Fleet.all).riders()
  booked = riders.sum(it => it.booked)
  over = riders.filter(it => it.listed > it.booked).sum(it => it.booked)
  play(() => {
    (broker, launch) = launch_with(1000, riders)
    for times in [1, 2, 3, 5, 13, 40, 210] {
      capacity = booked * times
      _ = broker.send(launch_edit(broker, launch, "2027-09-01", Kilograms.units(capacity)))
      tab = broker.open_tab("/launches/{launch}")
      for width in [320, 390, 768, 1280] {
        tab.resize(width, 800)
        Columns { all, green, red } = columns(tab)
        expect is_in_proportion(red, all * F64(over) / F64(capacity))
        expect is_in_proportion(green, all * F64(booked - over) / F64(capacity))
      }

      tab.close()
    }
  })
}

test "bookings under a fiftieth of the rocket are gathered by color, after the larger ones" {
  play(() => {
    (broker, ann) = (signed_in("admin"), joined("ann"))
    launch = add_launch(broker)
    for (name, booked, listed) in [
      ("Auk", 1900, 2500),
      ("Booby", 1500, 1000),
      ("Crane", 1200, 1200),
      ("Dove", 1000, 0),
      ("Egret", 2000, 2500),
      ("Finch", 30_000, 1000),
    ] {
      id = book(broker, ann, launch, name, Kilograms.units(booked))
      if listed > 0 { add_part(ann, id, "Bus", listed, :weighed) }
    }

    tab = broker.open_tab("/launches/{launch}")
    for i, (name, start) in [
      ("Finch", "0"),
      ("Egret", "30"),
      ("Dove", "32"),
      ("Booby", "33"),
      ("Crane", "34.5"),
      ("Auk", "35.7"),
    ] {
      band = css(".band:nth-child({i + 1})")
      expect tab.attribute(band, "data-tip")?.starts_with("{name}:") == true
      expect tab.attribute(band, "style")?.contains("left: {start}%") == true
    }

    expect tab.texts(css(".row-link")) == ["Finch", "Egret", "Auk", "Booby", "Crane", "Dove"]
  })
}

test "among small bookings, amber comes between green and red" {
  play(() => {
    riders = [2000, 1000, 500].map(listed => Rider { booked: 1000, listed })
    (broker, launch) = launch_with(100, riders)
    tab = broker.open_tab("/launches/{launch}")
    expect [1, 2, 3].map(i => tab.attribute(css(".band:nth-child({i})"), "class") else "")
      == ["band band-success", "band band-warning", "band band-danger"]
  })
}
