// These tests run the real server beside an empty database, on a simulated network and clock. The
// clock starts on 2027-03-01.
import json { Json }
import random
import sql
import tasks
import server/access_test { Customer }
import server/db { Schema }
import server/scenarios { TestClient, wait }
import server/test_db
import server/two_worlds
import ./model { Climb }
import ./pinned_chart { ladder_of }
import ./scenes/helpers {
  cells_of, climber, coach, csv_rows_in, dated_levels_in, downloaded, imported, levels_in, log,
  log_in, names_in, own_pyramid, own_pyramid_csv, preview, pyramid_paths, query, sample_sheet, send,
  send_sheet, share, shared_pyramid, shared_pyramid_csv, sheet_of, totals_in,
}

with main

pub fn with_server(scene: fn()) { test_db.run(main, database.Migrations.steps, scene) }

// The database has had just its first `steps` migrations, and then these rows. The server runs the
// other migrations as it starts.
pub fn with_older_database(steps: Int, rows: [Sql], autostart: Bool = true, scene: fn()) {
  test_db.run(main, database.Migrations.steps[..steps], autostart, inserts: rows, scene)
}

// ## Taking turns

// A simulated statement takes no time. This makes each one that reads ascents slow, whatever it is.
fn lock_ascents(how_long: Duration) {
  with db.Pool = db.new_pool(), db.Db = test_db.of_scene() {
    db.transaction(tx => {
      tx.execute("lock table ascent")

      // A transaction can't sleep, but each round trip takes time.
      until = Clock.now() + how_long
      while Clock.now() < until { _ = tx.one<Int>("select 1") }
    })
  }
}

test "however slow a member's pyramids are, they all arrive, and other members don't wait" {
  path = each(pyramid_paths)
  with_server(() => {
    (ann, cy, di) = (climber("ann"), coach("cy"), coach("di"))
    _ = share(ann, "cy")
    (_, statuses, waited) = tasks.all(
      () => lock_ascents(1s),
      () => {
        wait(100ms)
        tasks.map_index(40, _ => cy.get("{path}?system=french").status())
      },
      () => {
        wait(500ms)
        began = Clock.now()

        // This needs a connection as a pyramid does, but reads no ascents.
        expect shared_pyramid(di, "ann").status() == 404
        Clock.now() - began
      },
    )

    expect statuses.all(status => status == 200)
    expect waited < 100ms
  })
}

test "a pyramid that doesn't get a turn is refused, and the turns come back" {
  set_time_limit(120s)
  with_server(() => {
    ann = climber("ann")
    (_, statuses) = tasks.all(
      () => lock_ascents(21s),
      () => {
        wait(100ms)
        tasks.map_index(3, _ => own_pyramid(ann).status())
      },
    )

    expect statuses.sorted() == [200, 200, 429]
    expect levels_in(own_pyramid(ann)) == ""
  })
}

test "a pyramid that takes the database over a minute still arrives" {
  set_time_limit(120s)
  with_server(() => {
    ann = climber("ann").with_timeout(2m)
    (_, status) = tasks.all(
      () => lock_ascents(70s),
      () => {
        wait(100ms)
        own_pyramid(ann).status()
      },
    )

    expect status == 200
  })
}

test "however slow a member's sheets are, they all arrive, and other members don't wait" {
  options = each("", preview, none)
  with_server(() => {
    (ann, di) = (climber("ann"), coach("di"))
    (_, statuses, waited) = tasks.all(
      () => lock_ascents(1s),
      () => {
        wait(100ms)
        tasks.map_index(40, _ => match options {
          some(query_string) => send_sheet(ann, sample_sheet, query_string).status()
          none => ann.get("/ascents.csv").status()
        })
      },
      () => {
        wait(500ms)
        began = Clock.now()
        expect shared_pyramid(di, "ann").status() == 404
        Clock.now() - began
      },
    )

    expect statuses.all(status => status == 200)
    expect waited < 100ms
  })
}

// ## Secrets

// `two_worlds` tries each word that it has seen in each input. With all the grades of /systems,
// which reads no data, that takes five times as long.
fn serve_without_charts() {
  with Db = db.open_from_settings(db.all_serializable()), session.Sessions = session_sql.in_db() {
    http.serve(
      "127.0.0.1",
      8090,
      http.Config {},
      request => members_sql.identify_caller(request, database.accounts),
      http.json_errors,
      add_routes_with_data,
      order: parameters.RefuseStrays {},
    )
  }
}

fn with_server_but_no_charts(scene: fn()) {
  test_db.run(main_without_charts, database.Migrations.steps, scene)
}

fn main_without_charts() -> u8 {
  serve_without_charts() catch _ { return 1 }
  0
}

// The scene is played with the route and without it. The coach then calls every route of the
// server's, and has to be sent the same bytes both times.
test "a coach can't tell that their share leaves out a route" {
  set_time_limit(5m)
  two_worlds.run(with_server_but_no_charts, worlds => {
    (ann, cy) = (climber("ann"), coach("cy"))
    _ = share(ann, "cy", "outdoors")
    hidden = Climb { route: "Pink", outdoors: false, grade: "8a" }
    _ = worlds.secretly(owner: ann, outsiders: [cy], () => send(ann, hidden))
    _ = log(ann, Climb { route: "A" })

    // When ids came from a counter, they gave the route away, both here and by `id = 1`.
    _ = log(cy, Climb { route: "A" })
    _ = send_sheet(cy, sheet_of([hidden]))
    probes = [query(""), query("id = 1"), query(`route = "Pink"`), query("", "font")]
    worlds.also_get(probes.map(choices => "/climbers/ann/pyramid{choices}"))
  })
}

// ## Against a plain model

// The model draws these seldom or never: SPEC.md's example, a formula with no parentheses, and a
// share that has single quotes and no system.
test "some handwritten conditions match the model on random logs" {
  set_time_limit(120s)
  seed = each(1, 2, 3)
  with_server(() => {
    var rng = random.new(seed)
    var ann = Member { name: "ann", client: climber("ann") }
    var bo = Member { name: "bo", client: climber("bo") }
    for _ in 0..80 {
      ann.log_any(edit rng)
      bo.log_any(edit rng)
    }

    rank = ladder_of("yds").find_where(grade => grade.name == "5.10a") else panic("it's a grade")
    meanings: List<(Str, model.Test)> = [
      (
        "sport routes outdoors since last spring without falls",
        :all([:among(:discipline, ["sport"]), :outdoors, :date(:at_least, "2026-03-01")]),
      ),
      (
        `style != "top_rope" or grade < "5.10a"`,
        :either([:opposite(:among(:style, ["top_rope"])), :grade("yds", :less, rank, false)]),
      ),
    ]
    for (typed, meant) in meanings {
      expect csv_rows_in(own_pyramid_csv(ann.client, typed, "yds"))[1..]
        == model.expected_rows(ann.climbs, "yds", [meant])
    }

    cy = coach("cy")
    _ = share(bo.client, "cy")
    _ = share(ann.client, "cy", "crag = 'siurana'")
    both: List<model.Test> = [:among(:crag, ["siurana"]), :date(:less, "2026-04-01")]
    expect csv_rows_in(shared_pyramid_csv(cy, "ann", "before 2026-04", "yds"))[1..]
      == model.expected_rows(ann.climbs, "yds", both)
  })
}

// A member, with what the model says that they've logged and shared, by each coach's name.
data Member {
  name: Text,
  client: TestClient,
  climbs: List<Climb> = [],
  limits: Map<Text, model.Test> = Map(),
}

fn Member.log_any(edit self, edit rng: random.Rng) {
  climb = model.random_ascent(edit rng)
  _ = log(@client, climb)
  @climbs.push(climb)
}

fn Member.import_any(edit self, edit rng: random.Rng) {
  sheet = model.random_sheet(edit rng, @climbs)
  new = model.new_rows(@climbs, sheet)
  is_preview = rng.below(4) == 0
  expect imported(@client, sheet_of(sheet), if is_preview { preview } else { "" })
    == (new.size, sheet.size - new.size)
  if not is_preview { @climbs.extend(new) }
  expect downloaded(@client) == @climbs
    .sorted_by(climb => climb.date[..])
    .map(climb => cells_of(climb).map(cell => "{cell.trim()}"))
}

fn Member.delete_any(edit self, edit rng: random.Rng) {
  if @climbs.is_empty() { return }

  // An import's reply has no ids, so they come from the list, which has the latest first.
  @climbs.sort_by(climb => climb.date[..])
  at = rng.below(@climbs.size)
  var page = @client.get("/ascents?limit=100"), place = @climbs.size - 1 - at
  while place >= 100 {
    page = @client.get("/ascents?limit=100&after={page.text_at("next")}")
    place -= 100
  }

  id = page.int_at("items.{place}.id")
  expect @client.delete("/ascents/{id}").status() == 204
  @climbs.remove(at)
}

fn Member.share_any(edit self, coach_name: Str, edit rng: random.Rng) {
  system = model.random_system(edit rng)
  limit = model.random_condition(edit rng, system)
  status = share(@client, coach_name, limit.typed, system).status()
  expect status == if limit.is_refused() { 400 } else { 204 }
  if status == 204 { @limits[coach_name] = limit.test }
}

fn Member.stop_sharing(edit self, coach_name: Str) {
  was_shared = @limits.swap_remove(coach_name) is not none
  expect @client.delete("/shares/{coach_name}").status() == if was_shared { 204 } else { 404 }
}

data Share is Json { condition: Text, system: Text? }
data WithShare is Json { share: Share? }
data ListedShare is Json { name: Text, condition: Text, system: Text? }
data ListedShares is Json { items: List<ListedShare> }

fn Member.look_at(self, owner: Member, edit rng: random.Rng) {
  system = model.random_system(edit rng)
  asked = model.random_condition(edit rng, system)
  is_own = @name == owner.name
  path = if is_own { "/pyramid" } else { "/climbers/{owner.name}/pyramid" }
  choices = query(asked.typed, system)
  (reply, sheet) = (@client.get("{path}{choices}"), @client.get("{path}.csv{choices}"))
  var limit: model.Test = :all([])
  if not is_own {
    limit = owner.limits.get(@name) else {
      expect reply.status() == 404 and sheet.status() == 404
      return
    }
  }

  if asked.is_refused() {
    expect reply.status() == 400 and sheet.status() == 400
    return
  }

  expected = model.expected_rows(owner.climbs, system, [asked.test, limit])
  expect dated_levels_in(reply) == expected
  expect csv_rows_in(sheet)[1..] == expected
  expect totals_in(reply) == model.expected_totals(owner.climbs, system, limit, asked.test)

  listed = json.decode<ListedShares>(@client.get("/climbers").body).items
  given = if is_own { none } else { listed.first_where(item => item.name == owner.name) }
  expect json.decode<WithShare>(reply.body).share
    == given.map(item => Share { condition: item.condition, system: item.system })
}

// The coaches climb too, so a share may go either way between them.
test "as members log, import, delete and share, each pyramid and refusal matches the full model" (
  seed: u32,
) {
  set_time_limit(120s)
  with_server(() => {
    var rng = random.new(seed)
    var members: List<Member> = [
      Member { name: "ann", client: climber("ann") },
      Member { name: "cy", client: coach("cy") },
      Member { name: "di", client: coach("di") },
    ]
    for edit member in members {
      for _ in 0..25 { member.log_any(edit rng) }
    }

    for _ in 0..220 {
      (actor, coach_name) = (rng.below(3), ["cy", "di"][rng.below(2)])
      match rng.below(22) {
        0..=2 => members[actor].log_any(edit rng)
        3..=4 => members[actor].delete_any(edit rng)
        5..=8 => members[actor].share_any(coach_name, edit rng)
        9 => members[actor].stop_sharing(coach_name)
        10..=11 => members[actor].import_any(edit rng)
        else => members[actor].look_at(members[rng.below(3)], edit rng)
      }
    }

    for member in members {
      sharers = members.filter(other => other.limits.has(member.name)).map(other => other.name)
      expect names_in(member.client.get("/climbers")) == sharers
      expect names_in(member.client.get("/shares")) == member.limits.keys().sorted()

      // A share's condition hides many of the ascents on which a coach's would be tried.
      for _ in 0..60 { member.look_at(member, edit rng) }
    }
  })
}

// ## Every route

// Two people who coach each other, and mustn't reach any other pair's data.
fn set_up_pair(name: Str) -> Customer {
  (owner, trainer) = (coach(name), coach("{name}-coach"))
  for route in ["{name} one", "{name} two"] { _ = log(owner, Climb { route, crag: "{name} crag" }) }
  _ = owner.get("/ascents?after={owner.get("/ascents?limit=1").text_at("next")}")
  for (system, grade) in [("yds", "5.9"), ("uiaa", "VI"), ("ewbank", "17")] {
    _ = log(owner, Climb { route: "{name} {system}", system, grade })
  }

  for (system, grade) in [("font", "6A"), ("hueco", "V3")] {
    _ = log(owner, Climb { route: "{name} {system}", discipline: "boulder", system, grade })
  }

  _ = send_sheet(owner, sheet_of([Climb { route: "{name} three", crag: "{name} crag" }]))
  _ = share(owner, "{name}-coach", "crag = '{name} crag'")
  _ = share(trainer, name)
  for file in ["pyramid", "pyramid.csv"] {
    _ = owner.get("/{file}{query("sport")}")
    _ = trainer.get("/climbers/{name}/{file}{query("sport")}")
  }

  Customer { people: [owner, trainer, log_in(name)] }
}

// This finds each route by itself, including any that are added later.
test "each route keeps members apart" {
  set_time_limit(5m)
  access_test.run(with_server, set_up_pair, [
    :shared("/systems"),
    :shared_input("POST /shares", "coach"),  // Anyone may share with any coach.
  ])
}
