// What several files of scenes use. A helper that only one needs stays in that file.
import csv
import json { Json }
import server/db
import server/scenarios { Reply, TestClient, anonymous, as_user }
import server/test_db
import /src/main { with_server }
import /src/model { Climb }

// ## Accounts

pub fn credentials(name: Str) -> json.Writer {
  json.object().put("name", name).put("password", "{name} holds on")
}

pub fn join(name: Str, role: Str) -> Reply {
  anonymous().post("/join", credentials(name).put("role", role).finish())
}

pub fn climber(name: Str) -> TestClient { as_user(name).with_login(join(name, "climber")) }

pub fn coach(name: Str) -> TestClient { as_user(name).with_login(join(name, "coach")) }

pub fn log_in(name: Str) -> TestClient {
  as_user(name).with_login(anonymous().post("/login", credentials(name).finish()))
}

// ## Ascents

pub fn send(client: TestClient, climb: Climb) -> Reply {
  client.post("/ascents", json.encode(climb))
}

// Returns the ascent's id.
pub fn log(client: TestClient, climb: Climb) -> Int {
  reply = send(client, climb)
  expect reply.status() == 201
  reply.int_at("id")
}

data ListedClimbs is Json { items: List<Climb> }

pub fn listed_climbs(client: TestClient) -> List<Climb> {
  json.decode<ListedClimbs>(client.get("/ascents").body).items
}

// ## Asking for a pyramid

pub const pyramid_paths: [Str] = [
  "/pyramid", "/pyramid.csv", "/climbers/ann/pyramid", "/climbers/ann/pyramid.csv",
]

pub fn query(condition: Str?, system: Str = "french") -> Text {
  match condition {
    some(typed) => "?system={system}&condition={typed.percent_encode()}"
    none => "?system={system}"
  }
}

pub fn own_pyramid(client: TestClient, condition: Str? = none, system: Str = "french") -> Reply {
  client.get("/pyramid{query(condition, system)}")
}

pub fn own_pyramid_csv(
  client: TestClient,
  condition: Str? = none,
  system: Str = "french",
) -> Reply {
  client.get("/pyramid.csv{query(condition, system)}")
}

pub fn shared_pyramid(
  client: TestClient,
  climber_name: Str,
  condition: Str? = none,
  system: Str = "french",
) -> Reply {
  client.get("/climbers/{climber_name}/pyramid{query(condition, system)}")
}

pub fn shared_pyramid_csv(
  client: TestClient,
  climber_name: Str,
  condition: Str? = none,
  system: Str = "french",
) -> Reply {
  client.get("/climbers/{climber_name}/pyramid.csv{query(condition, system)}")
}

// ## Reading a pyramid

// Returns a pyramid's levels, as in "6b:1 6a+:0 6a:2".
pub fn levels_in(reply: Reply) -> Text {
  expect reply.status() == 200
  levels = List.filled_by(reply.int_at("levels.size"), at => {
    "{reply.text_at("levels.{at}.grade")}:{reply.int_at("levels.{at}.routes")}"
  })

  levels.join(" ")
}

// Returns a pyramid's levels with their dates, as a sheet has them: "6a|2|2026-06-01".
pub fn dated_levels_in(reply: Reply) -> List<Text> {
  report = json.parse(reply.body)
  var rows = List<Text>(), total = 0
  for level in report.at("levels").items() {
    routes = level.at("routes").int()
    rows.push("{level.at("grade").text()}|{routes}|{level.at("latest").opt_text() else ""}")
    total += routes
  }

  expect report.at("routes").int() == total
  rows
}

// Returns a pyramid's `routes`, `by_system` and `by_condition`.
pub fn totals_in(reply: Reply) -> (Int, Int, Int) {
  (
    reply.int_at("routes"),
    reply.int_at("left_out.by_system"),
    reply.int_at("left_out.by_condition"),
  )
}

// Returns a sheet's header and its other rows, each with a | between its cells.
pub fn csv_rows_in(reply: Reply) -> List<Text> {
  csv.rows(reply.body.trim_prefix("\u{feff}"), ',').map(row => row.join("|"))
}

// ## Shares

data ShareBody is Json { coach: Text, condition: Text?, system: Text? }

pub fn share(
  client: TestClient,
  coach_name: Str,
  condition: Str? = none,
  system: Str? = none,
) -> Reply {
  client.post("/shares", json.encode(ShareBody { coach: coach_name, condition, system }))
}

pub fn names_in(page: Reply) -> List<Text> {
  List.filled_by(page.int_at("items.size"), at => page.text_at("items.{at}.name"))
}

// ## Imports and downloads

pub const header = "date,crag,route,discipline,outdoors,system,grade,style,falls,rests"

pub fn cells_of(climb: Climb) -> List<Text> {
  [
    climb.date,
    climb.crag,
    climb.route,
    climb.discipline,
    "{climb.outdoors}",
    climb.system,
    climb.grade,
    climb.style,
    "{climb.falls}",
    "{climb.rests}",
  ]
}

pub fn sheet_of(climbs: [Climb]) -> Text {
  var sheet = "{header}\n"
  for climb in climbs { csv.add_exact_row(edit sheet, cells_of(climb), ',') }
  sheet
}

pub const preview = "?preview=true"

pub fn send_sheet(client: TestClient, sheet: [u8], options: Str = "") -> Reply {
  client.with_header("content-type", "text/csv")
    .call_with_bytes("POST", "/ascents.csv{options}", sheet)
}

// Returns the numbers that were added and skipped.
pub fn imported(client: TestClient, sheet: Str, options: Str = "") -> (Int, Int) {
  reply = send_sheet(client, sheet, options)
  expect reply.status() == 200
  (reply.int_at("added"), reply.int_at("skipped"))
}

// Returns the download's rows under its header.
pub fn downloaded(client: TestClient) -> List<List<Text>> {
  reply = client.get("/ascents.csv")
  expect reply.status() == 200 and reply.body.starts_with("\u{feff}{header}\r\n")
  copy csv.rows(reply.body, ',')[1..]
}

// Imports the owner's download into a new account, bo's, and then into their own again.
pub fn expect_round_trip(owner: TestClient, ascents: Int) {
  (sheet, other) = (owner.get("/ascents.csv").body, climber("bo"))
  expect imported(other, sheet) == (ascents, 0)
  expect listed_climbs(other) == listed_climbs(owner)
  expect other.get("/ascents.csv").body == sheet
  expect imported(owner, sheet) == (0, ascents)
}

// ## Sample names

pub fn berlin_at(crag: Str, date: Str = "2026-06-01") -> Climb {
  Climb { crag, route: "Berlin", grade: "7a", date }
}

// Each pair is two ways to type one name.
pub const respellings: [(Str, Str)] = [
  ("Pourquoi pas ?", "Pourquoi pas?"),
  ("Saint \u{2013} Léger", "Saint-Leger"),
  ("Dr. No", "Dr.No"),
  ("La «\u{a0}Rose\u{a0}»", `La "Rose"`),
  ("‹a›", "'a'"),
  ("Geyikbayırı", "GEYİKBAYIRI"),
  ("Geyikbayırı", "GEYIKBAYIRI"),
  ("Geyikbayırı", "Geyikbayiri"),
  ("Κάλυμνος", "ΚΑΛΥΜΝΟΣ"),
]

// Returns a 7a that has this name as its "crag" or its "route".
pub fn send_named(field: Str, name: Str, date: Str) -> Climb {
  climb = Climb { route: "A", grade: "7a", date }
  if field == "crag" { Climb { ..climb, crag: name } } else { Climb { ..climb, route: name } }
}

// ## Sample logs

// Each route has a grade of its own, so a pyramid shows which were counted.
pub fn climber_with_sends(name: Str) -> TestClient {
  client = climber(name)
  climbs = [
    Climb { route: "Easy", system: "yds", grade: "5.9", discipline: "trad", style: "onsight" },
    Climb { route: "Old", grade: "5c+", date: "2026-02-28" },
    Climb { route: "New", crag: "Céüse", grade: "6a", date: "2026-03-01", style: "flash" },
    Climb { route: "Pink", crag: "The Gym", system: "uiaa", grade: "VII-", outdoors: false },
    Climb { route: "Project", grade: "7a", falls: 2 },
    Climb { route: "Old", grade: "5c+", date: "2026-09-01" },
  ]
  for climb in climbs { _ = log(client, climb) }
  client
}

pub const sample_sheet = """
  date,crag,route,discipline,outdoors,system,grade,style,falls,rests
  2026-06-01,Ceuse,berlin,sport,true,french,7c+,redpoint,0,0
  2025-06-01,Céüse,Berlin,sport,true,french,7c,redpoint,0,0
  2026-05-02,Smith Rock,"Heinous Cling, Start",sport,true,yds,5.12a,flash,,
  2026-05-03,Smith Rock,Chain Reaction,sport,true,yds,5.12c,redpoint,2,0
  2026-05-04,Bishop,High Plains Drifter,boulder,true,hueco,V7,redpoint,0,0
  """

pub const mixed_sheet = """
  date,crag,route,discipline,outdoors,system,grade,style,falls,rests
  2025-06-01,Céüse,Berlin,sport,true,french,7c,redpoint,0,0
  2026-06-01,Ceuse,berlin,sport,true,french,7c,redpoint,0,0
  2026-04-04,Siurana,Mandragora,sport,true,french,7b+,top_rope,0,0
  2026-06-06,Siurana,Mandragora,sport,true,french,7b+,redpoint,0,0
  2026-05-02,Smith Rock,Heinous Cling,sport,true,yds,5.12a,flash,0,0
  2026-05-03,Smith Rock,Chain Reaction,sport,true,yds,5.12c,redpoint,2,0
  2026-05-04,Bishop,High Plains Drifter,boulder,true,hueco,V7,redpoint,0,0
  2026-05-05,Bishop,High Plains Drifter,boulder,true,hueco,V7,redpoint,0,0
  2025-11-20,The Depot,Pink,boulder,false,font,6B,flash,0,0
  2026-05-06,Bishop,The Mandala,boulder,true,hueco,V12,attempt,0,0
  """

pub fn climber_with_mixed_log(name: Str) -> TestClient {
  client = climber(name)
  expect imported(client, mixed_sheet) == (10, 0)
  client
}

const five_sends = """
  date,crag,route,discipline,outdoors,system,grade,style
  2025-03-01,Siurana,A,sport,true,french,7a,onsight
  2026-03-02,Gym,B,sport,false,french,7a,flash
  2026-03-03,Gym,C,sport,false,french,7b,redpoint
  2026-03-04,Stanage,D,trad,true,french,6a,redpoint
  2026-06-05,Stanage,E,trad,true,french,6b,onsight
  """

// Passes the scene ann, who has those sends, and cy, with whom she shares the two indoors.
pub fn with_indoor_share(scene: fn(TestClient, TestClient)) {
  with_server(() => {
    (ann, cy) = (climber("ann"), coach("cy"))
    expect imported(ann, five_sends) == (5, 0)
    expect share(ann, "cy", "indoors").status() == 204
    scene(ann, cy)
  })
}

const punctuated_sheet = """
  date,crag,route,discipline,outdoors,system,grade,style
  2025-03-01,Siurana,La Rambla,sport,true,french,7a,onsight
  2026-03-02,Siurana,La « Rose »,sport,true,french,7a,flash
  2026-03-03,Stanage,Et puis…,trad,true,french,6a,top_rope
  2026-03-04,Stanage,Et puis...,trad,true,french,6a,redpoint
  """

pub fn climber_with_punctuated_names(name: Str) -> TestClient {
  client = climber(name)
  expect imported(client, punctuated_sheet) == (4, 0)
  expect totals_in(own_pyramid(client)) == (4, 0, 0)
  client
}

// ## Changing the database behind the server's back

// This is much quicker than logging them.
pub fn copy_every_ascent(times: Int) {
  with db.Pool = db.new_pool(), db.Db = test_db.of_scene() {
    _ = db.execute("""
      insert into ascent (id, climber_id, crag, crag_folded, route, route_folded, route_key,
        discipline, outdoors, system, grade, style, falls, rests, date, place_in_day)
      select id + n, climber_id, crag, crag_folded, route, route_folded, route_key,
        discipline, outdoors, system, grade, style, falls, rests, date, place_in_day + n
      from ascent, generate_series(1, {times}) n
      """)
  }
}

// Postgres moves a row that's updated to the end of its table.
pub fn move_row_to_end(id: Int) {
  with db.Pool = db.new_pool(), db.Db = test_db.of_scene() {
    _ = db.execute("update ascent set falls = falls where id = {id}")
  }
}

// Gives a share as an earlier release saved it, without today's checks.
pub fn share_as_before(client: TestClient, coach_name: Str, formula: Str) {
  expect share(client, coach_name).status() == 204
  with db.Pool = db.new_pool(), db.Db = test_db.of_scene() {
    _ = db.execute("update share set condition = {formula}")
  }
}
