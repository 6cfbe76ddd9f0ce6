// Sharing a pyramid with a coach.
import tasks
import server/scenarios { move_clock }
import /src/main { with_server }
import /src/model { Climb }
import ./helpers {
  climber, climber_with_mixed_log, climber_with_sends, coach, csv_rows_in, levels_in, log, log_in,
  names_in, own_pyramid, own_pyramid_csv, share, shared_pyramid, shared_pyramid_csv, totals_in,
  with_indoor_share,
}

with main

// ## Who sees a pyramid

test "a coach sees a pyramid just while it's shared with them" {
  with_server(() => {
    (ann, cy, di) = (climber_with_sends("ann"), coach("cy"), coach("di"))
    unknown = shared_pyramid(cy, "nobody")
    expect shared_pyramid(cy, "ann").status() == 404
      and shared_pyramid(cy, "ann").body == unknown.body

    expect share(ann, "cy").status() == 204 and share(ann, "cy").status() == 204
    expect ann.get("/shares").json_at("items.0.name") == `"cy"`
    expect cy.get("/climbers").text_at("items.0.name") == "ann"
    expect shared_pyramid(cy, "ann").body.replace(`"share":{"condition":""},`, "")
      == own_pyramid(ann).body
    expect levels_in(shared_pyramid(cy, "ann", "trad", "yds")) == "5.9:1"
    expect shared_pyramid_csv(cy, "ann", system: "yds").body
      == own_pyramid_csv(ann, system: "yds").body
    expect shared_pyramid(di, "ann").status() == 404
      and di.get("/climbers").int_at("items.size") == 0
    expect shared_pyramid_csv(di, "ann", system: "yds").status() == 404
    expect di.delete("/shares/cy").status() == 404

    expect ann.delete("/shares/cy").status() == 204
    expect shared_pyramid(cy, "ann").status() == 404
      and cy.get("/climbers").int_at("items.size") == 0
    expect shared_pyramid_csv(cy, "ann", system: "yds").status() == 404
  })
}

test "a share goes one way, only to a coach, and gives no more than that climber's pyramid" {
  with_server(() => {
    (ann, bo, cy) = (climber("ann"), climber("bo"), coach("cy"))
    id = log(ann, Climb { route: "A" })
    _ = log(bo, Climb { route: "A", grade: "7a", date: "2020-01-01" })
    _ = log(cy, Climb { route: "B", grade: "8a" })
    expect share(ann, "bo").status() == 404 and share(ann, "nobody").status() == 404
    expect share(ann, "cy").status() == 204 and share(bo, "cy").status() == 204

    expect levels_in(shared_pyramid(cy, "ann", "outdoors or true")) == "6a:1"
    expect levels_in(own_pyramid(cy)) == "8a:1"
    expect cy.get("/ascents").int_at("items.size") == 1
    expect cy.delete("/ascents/{id}").status() == 404
    expect shared_pyramid(ann, "cy").status() == 404
    expect shared_pyramid(ann, "bo").status() == 404
  })
}

test "the lists of coaches and of climbers can be read a page at a time" {
  with_indoor_share((ann, cy) => {
    _ = coach("di")
    expect share(ann, "di").status() == 204 and share(climber("bo"), "cy").status() == 204
    for (client, path, names) in [(ann, "/shares", "cy di"), (cy, "/climbers", "ann bo")] {
      first = client.get("{path}?limit=1")
      second = client.get("{path}?limit=1&after={first.text_at("next")}")
      expect (names_in(first) + names_in(second)).join(" ") == names
    }
  })
}

// ## A share's condition

test "a condition on a share limits all that its coach sees" {
  with_server(() => {
    (ann, cy) = (climber_with_sends("ann"), coach("cy"))
    expect share(ann, "cy", "outdoors since last spring").status() == 204
    expect cy.get("/climbers").text_at("items.0.condition") == "outdoors and date >= 2026-03-01"
    expect levels_in(shared_pyramid(cy, "ann")) == "6a:1 5c+:0 5c:1"
    expect levels_in(shared_pyramid(cy, "ann", "sport")) == "6a:1"
    expect levels_in(shared_pyramid(cy, "ann", "indoors")) == ""
    expect levels_in(shared_pyramid(cy, "ann", "not outdoors or true")) == "6a:1 5c+:0 5c:1"
    expect csv_rows_in(shared_pyramid_csv(cy, "ann")).size == 4
    expect levels_in(own_pyramid(ann)) == "6a+:1 6a:1 5c+:1 5c:1"

    // The share's grades stay in its own system, whichever the coach picks.
    _ = share(ann, "cy", "grade >= '5c+'", "french")
    expect levels_in(shared_pyramid(cy, "ann", system: "yds")) == "5.10b:1 5.10a:1 5.9:1"
  })
}

test "a coach's reply has the share that it was built under, and a climber's own has none" {
  with_server(() => {
    (ann, cy) = (climber_with_sends("ann"), coach("cy"))
    _ = share(ann, "cy", "outdoors since 2026")
    reply = shared_pyramid(cy, "ann", "sport")
    expect reply.text_at("condition") == `discipline = "sport"`
    expect reply.json_at("share") == `{"condition":"outdoors and date >= 2026-01-01"}`

    _ = share(ann, "cy", `grade < "7a"`, "french")
    expect shared_pyramid(cy, "ann", system: "yds").json_at("share")
      == `{"condition":"grade < \"7a\"","system":"french"}`

    _ = share(ann, "cy")
    expect shared_pyramid(cy, "ann").json_at("share") == `{"condition":""}`
    expect not own_pyramid(ann).contains("share")
  })
}

test "a share of problems shows no roped climbs" {
  with_server(() => {
    (ann, cy) = (climber_with_sends("ann"), coach("cy"))
    _ = log(ann, Climb { route: "Bloc", discipline: "boulder", system: "hueco", grade: "V3" })
    expect share(ann, "cy", "outdoor problems").status() == 204
    expect levels_in(shared_pyramid(cy, "ann", system: "hueco")) == "V3:1"
    expect levels_in(shared_pyramid(cy, "ann")) == ""
  })
}

test "a share's dates stay as they were when it was given" {
  with_server(() => {
    ann = climber_with_sends("ann")
    _ = coach("cy")
    _ = share(ann, "cy", "last year")
    move_clock(24h * 366)
    expect levels_in(shared_pyramid(log_in("cy"), "ann")) == "6a+:1 6a:1 5c+:1 5c:1"
    expect levels_in(own_pyramid(log_in("ann"), "last year")) == ""
  })
}

test "a share's test of grade is false of the other family, so its opposite lets that through" {
  with_server(() => {
    (ann, cy) = (climber("ann"), coach("cy"))
    _ = log(ann, Climb { route: "A", discipline: "boulder", system: "hueco", grade: "V3" })
    for (condition, seen) in [("grade < '7a'", ""), ("not grade >= '7a'", "V3:1")] {
      expect share(ann, "cy", condition, "french").status() == 204
      expect levels_in(shared_pyramid(cy, "ann", system: "hueco")) == seen
    }
  })
}

test "a share whose condition isn't valid is refused, and the last one stays" {
  with_server(() => {
    (ann, cy) = (climber_with_sends("ann"), coach("cy"))
    _ = share(ann, "cy", "trad")
    for condition in [
      "weather = 'dry'",
      "grade > '6a'",
      "falls = 'no'",
      "crag = '\u{0}'",
      "on ice",
    ] {
      expect share(ann, "cy", condition).status() == 400
    }

    expect levels_in(shared_pyramid(cy, "ann")) == "5c:1"
  })
}

// ## What's left out

test "a coach is told what's left out too, and nobody's sheet has it" {
  with_server(() => {
    (ann, cy) = (climber_with_mixed_log("ann"), coach("cy"))
    _ = share(ann, "cy")
    expect totals_in(shared_pyramid(cy, "ann", "since 2026")) == (2, 2, 1)
    for sheet in [own_pyramid_csv(ann, "since 2026"), shared_pyramid_csv(cy, "ann", "since 2026")] {
      expect csv_rows_in(sheet) == [
        "Grade (french)|Routes|Latest first send",
        "7b+|1|2026-04-04",
        "7b|0|",
        "7a+|1|2026-05-02",
      ]
    }
  })
}

test "a route that a share leaves out is in none of its coach's numbers" {
  with_server(() => {
    (ann, cy) = (climber_with_mixed_log("ann"), coach("cy"))

    // This hides Pink, and Berlin too, though it accepts Berlin's repeat.
    _ = share(ann, "cy", "since 2026")
    expect totals_in(shared_pyramid(cy, "ann")) == (2, 1, 0)
    expect totals_in(shared_pyramid(cy, "ann", system: "font")) == (1, 2, 0)
    expect totals_in(shared_pyramid(cy, "ann", "flashes")) == (1, 1, 1)
    expect totals_in(shared_pyramid(cy, "ann", "before 2026")) == (0, 1, 2)

    // A test of grade is false of boulders, whichever system the coach picks.
    _ = share(ann, "cy", "grade < '7c'", "french")
    expect totals_in(shared_pyramid(cy, "ann", system: "yds")) == (2, 0, 0)
    expect totals_in(shared_pyramid(cy, "ann", system: "hueco")) == (0, 2, 0)
  })
}

// ## Races

test "a coach who looks as a share ends gets the whole pyramid or none of it" {
  with_server(() => {
    (ann, cy) = (climber("ann"), coach("cy"))
    _ = log(ann, Climb { route: "A" })
    _ = share(ann, "cy")
    replies = simulate(only: [], () => {
      tasks.map_index(2, at => if at == 0 {
        shared_pyramid(cy, "ann")
      } else {
        ann.delete("/shares/cy")
      })
    })

    expect replies[0].status() == 404 or levels_in(replies[0]) == "6a:1"
    expect replies[1].status() == 204 and shared_pyramid(cy, "ann").status() == 404
  })
}

test "a coach who looks as a hidden route is logged isn't told of it" {
  with_server(() => {
    (ann, cy) = (climber("ann"), coach("cy"))
    _ = log(ann, Climb { route: "A" })
    _ = share(ann, "cy", "outdoors")
    (_, totals) = simulate(only: [], () => {
      tasks.all(
        () => log(ann, Climb { route: "B", outdoors: false }),
        () => List.filled_by(3, _ => totals_in(shared_pyramid(cy, "ann"))),
      )
    })

    expect totals.all(seen => seen == (1, 0, 0))
  })
}

test "a coach who looks as a share changes is told which one their pyramid is of" {
  with_server(() => {
    (ann, cy) = (climber("ann"), coach("cy"))
    _ = log(ann, Climb { route: "A", grade: "6a" })
    _ = log(ann, Climb { route: "B", grade: "7a", outdoors: false })
    _ = share(ann, "cy", "outdoors")
    replies = simulate(only: [], () => {
      tasks.map_index(3, at => if at == 0 {
        share(ann, "cy", "indoors")
      } else {
        shared_pyramid(cy, "ann")
      })
    })

    expect replies[0].status() == 204
    for reply in replies[1..] {
      seen = "{reply.text_at("share.condition")}: {levels_in(reply)}"
      expect seen is "outdoors: 6a:1" | "not outdoors: 7a:1"
      expect totals_in(reply) == (1, 0, 0)
    }
  })
}
