// What a satellite's screen says to weigh next, and what weighing everything would do.
import calls { Edit, Seen }
import test_tabs { css }
import server/scenarios { TestClient }
import ../../share/mass { Growth, Kilograms, Stage, TypedMass, usual_growth }
import ../../share/units { kilograms }
import ../bookings { give_back_now }
import ../launches
import ../main { play }
import ../parts { add_part }
import ../samples { Project, kite_with_battery, kite_with_no_parts }
import ../satellites

with scenarios, test_tabs

test "the part to weigh next is the one that frees most, and the list moves on once it's weighed" {
  play(() => {
    Project { ann, kite, .. } = kite_with_battery()
    add_part(ann, kite, "Camera", 700, :calculated)
    add_part(ann, kite, "Boom", 200, :estimated)
    tab = ann.open_tab("/satellites/{kite}")
    expect tab.texts(css(".best p")) == ["Battery would free 180 g of allowance."]
    expect tab.texts(css(".weigh-next li")) == ["Camera 56 g", "Boom 36 g"]

    // It's 212 g over, so the battery alone isn't enough.
    expect tab.has_text(css(".outlook"), "If the top 2 parts come out as listed")
    tab.click("Record its weight")
    tab.type("Weighed mass of one (g)", "1100")
    tab.click("Record weight")
    expect tab.texts(css(".best p")) == ["Camera would free 56 g of allowance."]
    expect tab.texts(css(".outlook"))
      == ["Weighing everything would free 0.092 kg, which would still leave it 0.040 kg over."]
  })
}

test "a satellite that fits is told what weighing everything would free" {
  play(() => {
    Project { ann, kite, .. } = kite_with_battery()
    expect ann.open_tab("/satellites/{kite}").texts(css(".outlook"))
      == ["Weighing everything would free 0.180 kg, if each part comes out as listed."]
  })
}

const backward = Growth { estimated: 20, calculated: 0, weighed: 5 }

fn kite_with_growth(growth: Growth, booked: TypedMass) -> Project {
  project = kite_with_no_parts(booked)
  _ = project.broker.send(Server.launches.set_growth(project.launch, Edit.of(usual_growth, growth)))
  project
}

// Weighing A frees 150 g, and weighing B adds a twentieth of its mass.
table Example  | booked: TypedMass | b_grams: Int | said: Str {
  goes_over    | 11.3              | 10_000       | "Weighing everything would add 0.350 kg, which would leave it 0.250 kg over."
  just_fits    | 11.55             | 10_000       | "Weighing everything would add 0.350 kg, if each part comes out as listed."
  no_change    | 11.3              | 3000         | "Weighing everything would change nothing, if each part comes out as listed."
  frees        | 11.3              | 1000         | "Weighing everything would free 0.100 kg, if each part comes out as listed."
  further_over | 11                | 10_000       | "Weighing everything would add 0.350 kg, which would leave it 0.550 kg over."
  as_far_over  | 4                 | 3000         | "Weighing everything would change nothing, which would still leave it 0.200 kg over."
  top_part     | 11.1              | 10_000       | "If the top part comes out as listed, the satellite is back within its booking."
}

test "weighing everything counts the parts whose allowance would grow" {
  example = each(Example.all)
  play(() => {
    Project { ann, kite, .. } = kite_with_growth(backward, example.booked)
    add_part(ann, kite, "A", 1000, :estimated)
    add_part(ann, kite, "B", example.b_grams, :calculated)
    tab = ann.open_tab("/satellites/{kite}")
    expect tab.texts(css(".outlook")) == [example.said]
    expect tab.texts(css(".best p")) == ["A would free 150 g of allowance."]
    expect tab.count(css(".weigh-next li")) == 0
  })
}

test "a team with nothing worth weighing is told what weighing would add, even with no booking" {
  play(() => {
    Project { ann, kite, .. } = kite_with_growth(backward, 11.3)
    give_back_now(ann, kite, 11.3)
    add_part(ann, kite, "B", 10_000, :calculated)
    expect ann.open_tab("/satellites/{kite}").texts(css(".weigh-next p")) == [
      "Weighing wouldn't free any more allowance.",
      "Weighing everything would add 0.500 kg, if each part comes out as listed.",
    ]
  })
}

data Piece { stage: Stage, grams: Int } where 1 <= grams <= 10_000

test "what the screen says that weighing everything would do is what it then does" (
  growth: Growth,
  pieces: [Piece; 3],
  booked_percent: u8,
) {
  set_time_limit(2m)
  booked = 1 + pieces.sum(it => it.grams) * (100 + Int(booked_percent) % 100) / 100
  play(() => {
    Project { ann, kite, .. } = kite_with_growth(growth, Kilograms.units(booked))
    for piece in pieces { add_part(ann, kite, "Part", piece.grams, piece.stage) }
    said = ann.open_tab("/satellites/{kite}").texts(css(".weigh-next p")).join(" ")
    before = ann.send(Server.satellites.summary(kite)).budget.likely
    for line in ann.send(Server.parts.list(kite)) {
      ann.send(Server.parts.weigh(kite, Seen.of(line), line.details.grams_each))
    }

    after = ann.send(Server.satellites.summary(kite)).budget.likely
    (_, some(forecast)) = said.cut_text("Weighing everything would ") else {
      is_settled = after == before and said == "Weighing wouldn't free any more allowance."
      expect is_settled or (before > booked and said.ends_with("back within its booking."))
      return
    }

    change = kilograms((after - before).abs()).replace("\u{a0}", " ")
    expect forecast.starts_with(
      if after < before {
        "free {change}"
      } else if after > before {
        "add {change}"
      } else {
        "change nothing"
      }
    )
    over = "leave it {kilograms(after - booked).replace("\u{a0}", " ")} over."
    expect if after > booked { forecast.ends_with(over) } else { not forecast.contains("over") }
  })
}
