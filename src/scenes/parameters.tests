// Which query parameters each route takes.
import json
import server/scenarios { Reply, anonymous, as_user, served_routes }
import /src/main { with_server }
import /src/model { Climb }
import ./helpers {
  climber_with_punctuated_names, coach, credentials, downloaded, pyramid_paths, sample_sheet,
  shared_pyramid, totals_in, with_indoor_share,
}

with main

fn expect_refusal_of(parameter: Str, reply: Reply) {
  expect reply.status() == 400
  expect reply.text_at("field") == parameter
  expect reply.text_at("error").starts_with("{parameter}: ")
}

test "a misnamed or misplaced condition is refused by name, and changes nothing" {
  with_indoor_share((ann, cy) => {
    expect_refusal_of("condition", ann.post("/shares?condition=trad", `{"coach":"cy"}`))
    expect totals_in(shared_pyramid(cy, "ann")) == (2, 0, 0)
    for path in pyramid_paths {
      client = if path.starts_with("/climbers") { cy } else { ann }
      expect_refusal_of("conditions", client.get("{path}?system=french&conditions=trad"))
    }

    for path in ["/ascents", "/ascents.csv"] {
      expect_refusal_of("condition", ann.get("{path}?condition=trad"))
    }

    ascent = json.encode(Climb { route: "F" })
    expect_refusal_of("preview", ann.post("/ascents?preview=true", ascent))
    expect downloaded(ann).size == 5
  })
}

// These are from README.md.
fn parameters_of(method: Str, path: Str) -> List<Str> {
  if pyramid_paths.has(path) { return ["system", "condition"] }
  match "{method} {path}" {
    "GET /ascents" | "GET /shares" | "GET /climbers" => ["after", "limit"]
    "POST /ascents.csv" => ["preview"]
    else => []
  }
}

// Each is as it's sent, and then its name.
const stray_parameters: [(Str, Str)] = [
  ("condition=trad", "condition"),
  ("system=french", "system"),
  ("preview=true", "preview"),
  ("limit=1", "limit"),
  ("after=", "after"),
  ("coach=cy", "coach"),
  ("name=ann", "name"),
  ("conditions=", "conditions"),
  ("Condition=trad", "Condition"),
  ("condition%5B%5D=trad", "condition[]"),
  ("condition+=trad", "condition "),
  ("condition%3Dtrad", "condition=trad"),
  ("?condition=trad", "?condition"),
  ("trad", "trad"),
]

// This finds each route by itself, including any that are added later.
test "each route refuses a parameter that it doesn't take, once it knows who is calling" {
  with_indoor_share((ann, cy) => {
    id = ann.get("/ascents").int_at("items.0.id")
    before = (downloaded(ann), ann.get("/shares").body)
    var tried = 0
    for (method, pattern) in served_routes() {
      if pattern is "/systems" | "/join" | "/login" | "/logout" | "/healthz" { continue }
      path = pattern.replace(":id", "{id}").replace(":coach", "cy").replace(":name", "ann")
      client = if path.starts_with("/climbers") { cy } else { ann }
      needed = if pyramid_paths.has(path) { "system=french&" } else { "" }
      body: Text = match "{method} {path}" {
        "POST /ascents" => json.encode(Climb { route: "F" })
        "POST /ascents.csv" => sample_sheet
        "POST /shares" => `{"coach":"cy"}`
        else => ""
      }

      for (sent, name) in stray_parameters {
        if parameters_of(method, path).has(name) { continue }
        expect_refusal_of(name, client.call(method, "{path}?{needed}{sent}", body))
        expect anonymous().call(method, "{path}?{needed}{sent}", body).status() == 401
      }

      tried += 1
    }

    expect tried >= 13
    expect (downloaded(ann), ann.get("/shares").body) == before
  })
}

test "the first stray parameter is named, before a share is looked for or a condition is read" {
  with_server(() => {
    (ann, cy) = (climber_with_punctuated_names("ann"), coach("cy"))
    expect_refusal_of("zeta", ann.get("/pyramid?system=french&zeta=1&alpha=2"))
    expect_refusal_of("zeta", cy.get("/climbers/nobody/pyramid?system=french&zeta=1"))
    expect shared_pyramid(cy, "nobody", "crimpy").status() == 404
  })
}

test "the health check, the charts and the accounts ignore a query" {
  with_server(() => {
    expect anonymous().get("/healthz?x=1").status() == 200
    expect anonymous().get("/systems?v=2").status() == 200
    account = credentials("ann").put("role", "climber").finish()
    expect anonymous().post("/join?v=2", account).status() == 201
    ann = as_user("ann").with_login(anonymous().post("/login?v=2", credentials("ann").finish()))
    expect ann.post("/logout?v=2", "").status() == 204
  })
}

test "however a pyramid's condition is sent, it's applied or refused" {
  with_indoor_share((ann, _) => {
    for sent in ["condition=trad&system=french", "&system=french&&%63ondition=trad&"] {
      expect ann.get("/pyramid?{sent}").int_at("routes") == 2
    }

    for sent in [
      "&condition=trad&condition=",
      "&condition=&condition=trad",
      "&condition=trad&%63ondition=sport",
      ";condition=trad",
      "?condition=trad",
      "&=trad",
    ] {
      expect ann.get("/pyramid?system=french{sent}").status() == 400
    }

    expect ann.call("HEAD", "/pyramid?system=french&condition=trad", "").status() == 200
    expect ann.call("HEAD", "/pyramid?system=french&conditions=trad", "").status() == 400
  })
}
