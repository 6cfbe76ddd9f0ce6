// Every route is searched for anything that it gives away to the wrong member.
import server/access_test { Customer }
import server/two_worlds
import /src/main { with_server, with_server_but_no_charts }
import /src/model { Climb }
import ./helpers { climber, coach, log, log_in, query, send, send_sheet, share, sheet_of }

with main

// Two people who coach each other, and mustn't reach any other pair's data.
fn set_up_pair(name: Str) -> Customer {
  (owner, trainer) = (coach(name), coach("{name}-coach"))
  for route in ["{name} one", "{name} two"] { _ = log(owner, Climb { route, crag: "{name} crag" }) }
  _ = owner.get("/ascents?after={owner.get("/ascents?limit=1").text_at("next")}")
  for (system, grade) in [("yds", "5.9"), ("uiaa", "VI"), ("ewbank", "17")] {
    _ = log(owner, Climb { route: "{name} {system}", system, grade })
  }

  for (system, grade) in [("font", "6A"), ("hueco", "V3")] {
    _ = log(owner, Climb { route: "{name} {system}", discipline: "boulder", system, grade })
  }

  _ = send_sheet(owner, sheet_of([Climb { route: "{name} three", crag: "{name} crag" }]))
  _ = share(owner, "{name}-coach", "crag = '{name} crag'")
  _ = share(trainer, name)
  for file in ["pyramid", "pyramid.csv"] {
    _ = owner.get("/{file}{query("sport")}")
    _ = trainer.get("/climbers/{name}/{file}{query("sport")}")
  }

  Customer { people: [owner, trainer, log_in(name)] }
}

// This finds each route by itself, including any that are added later.
test "each route keeps members apart" {
  set_time_limit(5m)
  access_test.run(with_server, set_up_pair, [
    :shared("/systems"),
    :shared_input("POST /shares", "coach"),  // Anyone may share with any coach.
  ])
}

// The scene is played with the route and without it. The coach then calls every route of the
// server's, and has to be sent the same bytes both times.
test "a coach can't tell that their share leaves out a route" {
  set_time_limit(5m)
  two_worlds.run(with_server_but_no_charts, worlds => {
    (ann, cy) = (climber("ann"), coach("cy"))
    _ = share(ann, "cy", "outdoors")
    hidden = Climb { route: "Pink", outdoors: false, grade: "8a" }
    _ = worlds.secretly(owner: ann, outsiders: [cy], () => send(ann, hidden))
    _ = log(ann, Climb { route: "A" })

    // When ids came from a counter, they gave the route away, both here and by `id = 1`.
    _ = log(cy, Climb { route: "A" })
    _ = send_sheet(cy, sheet_of([hidden]))
    probes = [query(""), query("id = 1"), query(`route = "Pink"`), query("", "font")]
    worlds.also_get(probes.map(choices => "/climbers/ann/pyramid{choices}"))
  })
}
