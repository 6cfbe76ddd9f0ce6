// The server is compared with the plain model in src/model.tests.
import json { Json }
import random
import server/scenarios { TestClient }
import /src/main { with_server }
import /src/model { Climb }
import /src/pinned_chart { ladder_of }
import ./helpers {
  cells_of, climber, coach, csv_rows_in, dated_levels_in, downloaded, imported, log, names_in,
  own_pyramid_csv, preview, query, share, shared_pyramid_csv, sheet_of, totals_in,
}

with main

// A member, with what the model says that they've logged and shared, by each coach's name.
data Member {
  name: Text,
  client: TestClient,
  climbs: List<Climb> = [],
  shares: Map<Text, model.Test> = Map(),
}

fn Member.log_any(edit self, edit rng: random.Rng) {
  climb = model.random_ascent(edit rng)
  _ = log(@client, climb)
  @climbs.push(climb)
}

fn Member.import_any(edit self, edit rng: random.Rng) {
  sheet = model.random_sheet(edit rng, @climbs)
  new = model.new_rows(@climbs, sheet)
  is_preview = rng.below(4) == 0
  expect imported(@client, sheet_of(sheet), if is_preview { preview } else { "" })
    == (new.size, sheet.size - new.size)
  if not is_preview { @climbs.extend(new) }
  expect downloaded(@client) == @climbs
    .sorted_by(climb => climb.date[..])
    .map(climb => cells_of(climb).map(cell => "{cell.trim()}"))
}

fn Member.delete_any(edit self, edit rng: random.Rng) {
  if @climbs.is_empty() { return }

  // An import's reply has no ids, so they come from the list, which has the latest first.
  @climbs.sort_by(climb => climb.date[..])
  at = rng.below(@climbs.size)
  var page = @client.get("/ascents?limit=100"), place = @climbs.size - 1 - at
  while place >= 100 {
    page = @client.get("/ascents?limit=100&after={page.text_at("next")}")
    place -= 100
  }

  id = page.int_at("items.{place}.id")
  expect @client.delete("/ascents/{id}").status() == 204
  @climbs.remove(at)
}

fn Member.share_any(edit self, coach_name: Str, edit rng: random.Rng) {
  system = model.random_system(edit rng)
  shared = model.random_condition(edit rng, system)
  status = share(@client, coach_name, shared.typed, system).status()
  expect status == if shared.is_refused() { 400 } else { 204 }
  if status == 204 { @shares[coach_name] = shared.test }
}

fn Member.stop_sharing(edit self, coach_name: Str) {
  was_shared = @shares.swap_remove(coach_name) is not none
  expect @client.delete("/shares/{coach_name}").status() == if was_shared { 204 } else { 404 }
}

data Share is Json { condition: Text, system: Text? }
data WithShare is Json { share: Share? }
data ListedShare is Json { name: Text, condition: Text, system: Text? }
data ListedShares is Json { items: List<ListedShare> }

fn Member.look_at(self, owner: Member, edit rng: random.Rng) {
  system = model.random_system(edit rng)
  asked = model.random_condition(edit rng, system)
  is_own = @name == owner.name
  path = if is_own { "/pyramid" } else { "/climbers/{owner.name}/pyramid" }
  choices = query(asked.typed, system)
  (reply, sheet) = (@client.get("{path}{choices}"), @client.get("{path}.csv{choices}"))
  var shared: model.Test = :all([])
  if not is_own {
    shared = owner.shares.get(@name) else {
      expect reply.status() == 404 and sheet.status() == 404
      return
    }
  }

  if asked.is_refused() {
    expect reply.status() == 400 and sheet.status() == 400
    return
  }

  expected = model.expected_rows(owner.climbs, system, [asked.test, shared])
  expect dated_levels_in(reply) == expected
  expect csv_rows_in(sheet)[1..] == expected
  expect totals_in(reply) == model.expected_totals(owner.climbs, system, shared, asked.test)

  listed = json.decode<ListedShares>(@client.get("/climbers").body).items
  given = if is_own { none } else { listed.first_where(item => item.name == owner.name) }
  expect json.decode<WithShare>(reply.body).share
    == given.map(item => Share { condition: item.condition, system: item.system })
}

// The coaches climb too, so a share may go either way between them.
test "as members log, import, delete and share, each pyramid and refusal matches the full model" (
  seed: u32,
) {
  set_time_limit(120s)
  with_server(() => {
    var rng = random.new(seed)
    var members: List<Member> = [
      Member { name: "ann", client: climber("ann") },
      Member { name: "cy", client: coach("cy") },
      Member { name: "di", client: coach("di") },
    ]
    for edit member in members {
      for _ in 0..25 { member.log_any(edit rng) }
    }

    for _ in 0..220 {
      (actor, coach_name) = (rng.below(3), ["cy", "di"][rng.below(2)])
      match rng.below(22) {
        0..=2 => members[actor].log_any(edit rng)
        3..=4 => members[actor].delete_any(edit rng)
        5..=8 => members[actor].share_any(coach_name, edit rng)
        9 => members[actor].stop_sharing(coach_name)
        10..=11 => members[actor].import_any(edit rng)
        else => members[actor].look_at(members[rng.below(3)], edit rng)
      }
    }

    for member in members {
      sharers = members.filter(other => other.shares.has(member.name)).map(other => other.name)
      expect names_in(member.client.get("/climbers")) == sharers
      expect names_in(member.client.get("/shares")) == member.shares.keys().sorted()

      // A share's condition hides many of the ascents on which a coach's would be tried.
      for _ in 0..60 { member.look_at(member, edit rng) }
    }
  })
}

// The model draws these seldom or never: SPEC.md's example, a formula with no parentheses, and a
// share that has single quotes and no system.
test "some handwritten conditions match the model on random logs" {
  set_time_limit(120s)
  seed = each(1, 2, 3)
  with_server(() => {
    var rng = random.new(seed)
    var ann = Member { name: "ann", client: climber("ann") }
    var bo = Member { name: "bo", client: climber("bo") }
    for _ in 0..80 {
      ann.log_any(edit rng)
      bo.log_any(edit rng)
    }

    rank = ladder_of("yds").find_where(grade => grade.name == "5.10a") else panic("it's a grade")
    meanings: List<(Str, model.Test)> = [
      (
        "sport routes outdoors since last spring without falls",
        :all([:among(:discipline, ["sport"]), :outdoors, :date(:at_least, "2026-03-01")]),
      ),
      (
        `style != "top_rope" or grade < "5.10a"`,
        :either([:opposite(:among(:style, ["top_rope"])), :grade("yds", :less, rank, false)]),
      ),
    ]
    for (typed, meant) in meanings {
      expect csv_rows_in(own_pyramid_csv(ann.client, typed, "yds"))[1..]
        == model.expected_rows(ann.climbs, "yds", [meant])
    }

    cy = coach("cy")
    _ = share(bo.client, "cy")
    _ = share(ann.client, "cy", "crag = 'siurana'")
    both: List<model.Test> = [:among(:crag, ["siurana"]), :date(:less, "2026-04-01")]
    expect csv_rows_in(shared_pyramid_csv(cy, "ann", "before 2026-04", "yds"))[1..]
      == model.expected_rows(ann.climbs, "yds", both)
  })
}
