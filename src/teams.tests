import server/scenarios
import ./bookings { ask_now }
import ./main { play }
import ./parts { add_part }
import ./people { id_of, invited }
import ./samples { Project, kite_with_battery }
import ./satellites

with scenarios

test "a colleague can work on a satellite only while the broker has them on its team" {
  play(() => {
    (Project { broker, ann, kite, .. }, (bo, bo_id)) = (kite_with_battery(), invited("bo"))
    for customer in [copy ann, copy bo] {
      expect customer.send(Server.teams.add(kite, bo_id)) fails e and e.kind is :forbidden
    }

    broker.send(Server.teams.add(kite, bo_id))
    add_part(bo, kite, "Antenna", 90, :weighed)
    expect ann.send(Server.teams.of_satellite(kite)).map(it => it.name) == ["ann", "bo"]
    expect ann.send(Server.teams.remove(kite, bo_id)) fails e and e.kind is :forbidden

    broker.send(Server.teams.remove(kite, bo_id))
    expect bo.send(Server.parts.list(kite)) fails e and e.kind is :not_found
    expect bo.send(Server.teams.of_satellite(kite)) fails e and e.kind is :not_found
    expect bo.send(Server.satellites.mine()).is_empty()
  })
}

test "a broker can't join a team, and a customer who becomes one stops acting for theirs" {
  play(() => {
    Project { broker, ann, kite, .. } = kite_with_battery()
    expect broker.send(Server.teams.add(kite, id_of(broker, "admin"))) fails e
      and e.message == "A broker can't be on a customer's team."
    broker.send(Server.people.set_role(id_of(broker, "ann"), :broker))
    expect ask_now(ann, kite, 5) fails e and e.kind is :forbidden
  })
}

test "withdrawing an invitation takes that person off their teams" {
  play(() => {
    Project { broker, ann, kite, .. } = kite_with_battery()
    broker.send(Server.people.invite("cy", "cy@example.com", :customer))
    cy_id = id_of(broker, "cy")
    broker.send(Server.teams.add(kite, cy_id))
    broker.send(Server.people.withdraw(cy_id))
    expect ann.send(Server.teams.of_satellite(kite)).size == 1
  })
}
