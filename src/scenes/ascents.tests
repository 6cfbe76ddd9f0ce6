// Logging, listing and deleting ascents.
import tasks
import server/scenarios { anonymous, wait }
import /src/main { with_server }
import /src/model { Climb }
import ./helpers { climber, copy_every_ascent, log, send }

with main

test "a climber lists their own ascents, latest first, and deletes only their own" {
  with_server(() => {
    (ann, bo) = (climber("ann"), climber("bo"))
    id = log(ann, Climb { route: " Mandragora ", grade: "7B+" })
    _ = log(ann, Climb { route: "Viagraman", date: "2025-01-01" })
    listed = ann.get("/ascents")
    expect listed.int_at("items.size") == 2
    expect listed.text_at("items.0.route") == "Mandragora"
    expect listed.text_at("items.0.grade") == "7b+"
    expect bo.get("/ascents").int_at("items.size") == 0
    expect anonymous().get("/ascents").status() == 401
    expect bo.delete("/ascents/{id}").status() == 404
    expect ann.delete("/ascents/{id}").status() == 204
    expect ann.get("/ascents").int_at("items.size") == 1
  })
}

test "an ascent that can't be right is refused, and the reply names the field" {
  with_server(() => {
    ann = climber("ann")
    refused: List<(Str, Climb)> = [
      ("route", Climb { route: " " }),
      ("route", Climb { route: "é".repeat(101) }),
      ("grade", Climb { route: "A", grade: "5.10a" }),
      ("system", Climb { route: "A", system: "hueco", grade: "V3" }),
      ("system", Climb { route: "A", discipline: "boulder" }),
      ("style", Climb { route: "A", style: "aid" }),
      ("falls", Climb { route: "A", falls: -1 }),
      ("date", Climb { route: "A", date: "2027-03-02" }),
      ("date", Climb { route: "A", date: "0000-01-01" }),
    ]
    for (field, climb) in refused {
      reply = send(ann, climb)
      expect reply.status() == 400 and reply.text_at("field") == field
    }

    expect send(ann, Climb { route: "A\u{0}" }).status() == 400
    expect ann.get("/ascents").int_at("items.size") == 0

    wait(1h)  // It's now the 2nd in Kiribati.
    expect send(ann, Climb { route: "é".repeat(100), date: "2027-03-02" }).status() == 201
  })
}

test "a retry doesn't log an ascent twice, even if a reply is lost" {
  with_server(() => {
    ann = climber("ann").with_header("idempotency-key", "k")
    _ = simulate(only: [:lost_reply], () => send(ann, Climb { route: "A" }))
    expect send(ann, Climb { route: "A" }).status() == 201
    expect ann.get("/ascents").int_at("items.size") == 1
  })
}

test "when two ascents race for a log's last place, only one gets it" {
  set_time_limit(120s)
  with_server(() => {
    ann = climber("ann")
    _ = log(ann, Climb { route: "A" })
    copy_every_ascent(49_998)
    statuses = tasks.map_index(2, _ => send(ann, Climb { route: "B" }).status())
    expect statuses.has(201) and statuses.has(409)
    expect send(climber("bo"), Climb { route: "B" }).status() == 201
  })
}
