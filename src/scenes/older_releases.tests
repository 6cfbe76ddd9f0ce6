// Ascents and shares that older releases saved.
import codec
import json
import sha256
import sql
import unicode
import server/db
import server/scenarios { TestClient, anonymous, becomes_true, start }
import server/test_db
import /src/climbs
import /src/main { with_older_database }
import /src/model { Climb }
import /src/spelling
import ./helpers {
  cells_of, berlin_at, climber, coach, dated_levels_in, downloaded, expect_round_trip, levels_in,
  log, own_pyramid, respellings, send_named, share, share_as_before, shared_pyramid,
  shared_pyramid_csv, totals_in, with_indoor_share,
}

with main

// These rows are written out as the first release saved them. Never update them to suit a change.
const first_release_steps = 8

const old_member: Sql =
  "insert into st_member (id, name, login_name, stamp) values ('old', 'old', 'old', '')"

const first_release_rows: [Sql] = [
  old_member,
  """
    insert into ascent (climber_id, crag, crag_folded, route, route_folded, route_key,
      discipline, outdoors, system, grade, style, falls, rests, date)
    values ('old', 'Céüse', 'céüse', 'L’Ami de Tout le Monde', 'l''ami de tout le monde',
      'fdfa24efa5f76b28ffd5fbbccb410907bf26c290b792f41ac844fc47b79f0005',
      'sport', true, 'french', '8b', 'top_rope', 0, 0, '2025-06-01')
    """,
  // Two ascents on one day, which the table holds in the opposite order to their ids.
  """
    insert into ascent (id, climber_id, crag, crag_folded, route, route_folded, route_key,
      discipline, outdoors, system, grade, style, falls, rests, date)
    select id, 'old', 'Siurana', 'siurana', 'La Rambla', 'la rambla',
      'cbd712a36077e6dde85d341050a1532f3cc41e022ba8bf89865f05ac8805df94',
      'boulder', true, 'hueco', grade, 'flash', 0, 0, '2025-07-01'
    from (values (902, 'V2'), (901, 'V3')) logged (id, grade)
    """,
]

// Starts the server on the first release's database, and passes the scene the owner of its ascents.
fn with_old_ascents(rows: [Sql], scene: fn(TestClient)) {
  with_older_database(first_release_steps, rows, () => scene(owner_of_old_ascents()))
}

fn owner_of_old_ascents() -> TestClient {
  ann = climber("ann")
  with db.Pool = db.new_pool(), db.Db = test_db.of_scene() {
    _ = db.execute("update ascent set climber_id = (select id from profile)")
  }

  ann
}

// ## Names

test "a repeat of a route that the first release saved is still a repeat" {
  with_old_ascents(first_release_rows, ann => {
    _ = log(ann, Climb { crag: "Céüse", route: "L’Ami de Tout le Monde", grade: "8a" })
    _ = log(ann, Climb { crag: "CÉÜSE", route: "l'ami de tout  le monde", discipline: "trad" })
    expect levels_in(own_pyramid(ann)) == "8b:1"
    expect levels_in(own_pyramid(ann, `crag = "Céüse" and route starts_with "L’Ami"`)) == "8b:1"
    expect levels_in(own_pyramid(ann, `discipline = "sport" and style = "top_rope"`)) == "8b:1"
  })
}

// The keys were worked out by another program. The first name also has what JSON escapes.
const rows_with_curly_quotes: [Sql] = [
  old_member,
  """
    insert into ascent (climber_id, crag, crag_folded, route, route_folded, route_key,
      discipline, outdoors, system, grade, style, falls, rests, date)
    select 'old', 'Siurana', 'siurana', name, name,
      '2b2583ac24794b8cd4499b1f79e11cc5005deb586b37e3c22fe5f730ff402f23',
      'trad', true, 'french', '8b', 'flash', 0, 0, '2025-06-01'
    from (values ('‘‚‛ʼʻ´`′＇ “”„\u{201f}\u{2033}\u{ff02} 岩' || chr(92) || chr(1))) logged (name)
    """,
  """
    insert into ascent (climber_id, crag, crag_folded, route, route_folded, route_key,
      discipline, outdoors, system, grade, style, falls, rests, date)
    values ('old', 'O‘ahu', 'o‘ahu', 'Arch', 'arch',
      'd8e2bb9e83bab31a8d078ee91df32e6230eb00fd9ff2863e8c32918c65b16273',
      'boulder', true, 'hueco', 'V3', 'flash', 0, 0, '2025-06-01')
    """,
]

test "a route that was saved with curly quotes is the one that's logged with straight ones" {
  with_old_ascents(rows_with_curly_quotes, ann => {
    _ = log(ann, Climb { route: "{"'".repeat(9)} {`"`.repeat(6)} 岩\\\u{1}" })
    expect levels_in(own_pyramid(ann)) == "8b:1"
      and levels_in(own_pyramid(ann, `route contains "'' "`)) == "8b:1"

    _ = log(ann, Climb {
      crag: "O'ahu",
      route: "Arch",
      discipline: "boulder",
      system: "hueco",
      grade: "V1",
    })

    expect levels_in(own_pyramid(ann, system: "hueco")) == "V3:1"
    expect levels_in(own_pyramid(ann, `crag = "O‘ahu"`, "hueco")) == "V3:1"
  })
}

// The keys were worked out by another program.
const rows_with_and_without_accents: [Sql] = [
  old_member,
  """
    insert into ascent (climber_id, crag, crag_folded, route, route_folded, route_key,
      discipline, outdoors, system, grade, style, falls, rests, date)
    values
      ('old', 'Céüse', 'céüse', 'Berlin', 'berlin',
        'c411b832509b862975506781e57d7bfeb97e45d263a4c0a3b561bb03f403760f',
        'sport', true, 'french', '7a', 'redpoint', 0, 0, '2025-06-01'),
      ('old', 'Ceuse', 'ceuse', 'Berlin', 'berlin',
        '7340cb8449c2727f633217716412ff665b7474e278167118da0f07c48d0fbeea',
        'sport', true, 'french', '7a+', 'redpoint', 0, 0, '2026-06-01')
    """,
]

test "ascents that were saved with and without accents are of one route, and so is a new one" {
  with_old_ascents(rows_with_and_without_accents, ann => {
    expect dated_levels_in(own_pyramid(ann)) == ["7a|1|2025-06-01"]
    _ = log(ann, berlin_at("CEÜSE", "2026-07-01"))
    expect dated_levels_in(own_pyramid(ann)) == ["7a|1|2025-06-01"]
    expect ann.get("/ascents").text_at("items.2.crag") == "Céüse"
    expect ann.delete("/ascents/1").status() == 204
    expect dated_levels_in(own_pyramid(ann)) == ["7a+|1|2026-06-01"]
  })
}

data SavedNames is sql.Row {
  crag: Text,
  crag_folded: Text,
  route: Text,
  route_folded: Text,
  route_key: Text,
  discipline: climbs.Discipline,
}

// Starts the server on an older release's database. It has a 7a under each of these names, the
// first in 2025 and the others in 2026.
fn with_saved_names(steps: Int, rows: [SavedNames], scene: fn()) {
  with_older_database(steps, [old_member], autostart: false, () => {
    with db.Pool = db.new_pool(), db.Db = test_db.of_scene() {
      for at, row in rows {
        SavedNames { crag, crag_folded, route, route_folded, route_key, discipline } = row
        _ = db.execute("""
          insert into ascent (id, climber_id, crag, crag_folded, route, route_folded, route_key,
            discipline, outdoors, system, grade, style, falls, rests, date, place_in_day)
          values ({at}, 'old', {crag}, {crag_folded}, {route}, {route_folded}, {route_key},
            {discipline}, true, 'french', '7a', 'redpoint', 0, 0,
            case when {at == 0} then date '2025-03-01' else date '2026-03-01' end, {at})
          """)
      }
    }

    start([])
    expect becomes_true(1m, () => anonymous().get("/healthz").end is :status(200))
    scene()
  })
}

// Returns the names as they were saved by a release that folded them this way.
fn saved_by(
  fold: fn(Str) -> Text,
  crag: Str,
  route: Str,
  discipline: climbs.Discipline,
) -> SavedNames {
  (crag_folded, route_folded) = (fold(crag), fold(route))
  key = json.encode<List<Text>>([discipline.family.name, crag_folded, route_folded])
  route_key = codec.hex(sha256.sha256(key))
  SavedNames { crag, crag_folded, route, route_folded, route_key, discipline }
}

// The last release that told `respellings` apart had these steps, and folded them like this.
// Never update them to suit a change.
const steps_with_spaces = 12

table folded_with_spaces(name: Str) -> Text {
  "Saint \u{2013} Léger"  => "saint - leger"
  "La «\u{a0}Rose\u{a0}»" => "la « rose »"
  "GEYİKBAYIRI"           => "geyikbayiri"
  "Κάλυμνος"              => "κάλυμνοσ"
  "ΚΑΛΥΜΝΟΣ"              => "καλυμνοσ"
  else                    => name.lower_ascii()
}

test "two spellings that were saved as two routes become one, under a saved share too" {
  (one, other) = each(respellings)
  rows = [one, other].map(route => saved_by(folded_with_spaces, "Siurana", route, :sport))
  with_saved_names(steps_with_spaces, rows, () => {
    (ann, cy) = (owner_of_old_ascents(), coach("cy"))
    share_as_before(ann, "cy", "route != {json.quote(one)}")
    expect totals_in(own_pyramid(ann)) == (1, 0, 0)
      and totals_in(shared_pyramid(cy, "ann")) == (0, 0, 0)
    expect downloaded(ann) == [
      cells_of(send_named("route", one, "2025-03-01")),
      cells_of(send_named("route", other, "2026-03-01")),
    ]

    for route in [one, other] { _ = log(ann, Climb { route }) }
    expect totals_in(own_pyramid(ann)) == (1, 0, 0)
      and totals_in(shared_pyramid(cy, "ann")) == (0, 0, 0)
  })
}

// The release before accents were dropped had these steps, and folded names like this. Never
// update them to suit a change.
const steps_with_accents = 11

fn folded_with_accents(name: Str) -> Text {
  spaced = name.char_list().map(char => if char.is_space() { " " } else { "{char}" }).join("")
  var key = unicode.name_key(spaced.words().list().join(" "))
  for (curly, straight) in [("‘’‚‛ʼʻ´`′＇", "'"), ("“”„\u{201f}\u{2033}\u{ff02}", `"`)] {
    for mark in curly.chars { key = key.replace("{mark}", straight) }
  }

  key
}

// Has each character as a letter under an accent, as a mark on a letter, and as a word. The planes
// that it leaves out have only ideographs and private characters.
fn names_with_every_character() -> List<Text> {
  var names: List<Text> = [
    "\u{200b}",
    "\u{200b} a \u{ad}",
    "e\u{200b}\u{301}",
    "и\u{200b}\u{306}",
    "ệ\u{302}",
    `"é\"`,
    "ı\u{5b0}\u{301} α\u{200b}\u{301} ᾄ",
    "a , . b ( c ) / d",
    "a \u{200b} ? \u{ad} \u{301}",
  ]
  for (first, last) in [(1, 0x1ffff), (0xe0000, 0xe1000)] {
    for start in first..=last by 128 {
      var name = ""
      for code in start..start + 128 {
        char = Char.of(u32(code)) else continue
        name.add("{char}\u{301} a{char} {char} ")
      }

      names.push(name)
    }
  }

  names
}

test "whatever characters a saved ascent's names have, it ends up as a new one is saved" {
  set_time_limit(120s)
  var rows = List<SavedNames>()
  for at, name in names_with_every_character() {
    // Each is a crag's or a route's, of a boulder or a roped climb.
    (crag, route) = if at % 2 == 0 { (name[..], "a") } else { ("a", name[..]) }
    rows.push(saved_by(folded_with_accents, crag, route, climbs.Discipline.all[at % 3]))
  }

  with_saved_names(steps_with_accents, rows, () => {
    with db.Pool = db.new_pool(), db.Db = test_db.of_scene() {
      migrated = db.all<SavedNames>("select * from ascent")
      expect migrated.size == rows.size
      for row in migrated {
        expect row.crag_folded == spelling.folded(row.crag)
        expect row.route_folded == spelling.folded(row.route)
        expect row.route_key == spelling.route_key(row.discipline.family, row.crag, row.route)
      }
    }
  })
}

// ## Order and downloads

test "ascents that the first release saved on one day keep their order, ahead of new ones" {
  with_old_ascents(first_release_rows, ann => {
    _ = log(ann, Climb {
      route: "La Rambla",
      discipline: "boulder",
      system: "hueco",
      grade: "V1",
      date: "2025-07-01",
    })

    expect levels_in(own_pyramid(ann, system: "hueco")) == "V3:1"
    expect ann.delete("/ascents/901").status() == 204
    expect levels_in(own_pyramid(ann, system: "hueco")) == "V2:1"
  })
}

test "a log that the first release saved imports as the same log" {
  with_old_ascents(first_release_rows, ann => expect_round_trip(ann, 3))
}

// ## Shares

test "a saved share leaves out a saved ascent, however either is accented" {
  with_old_ascents(first_release_rows, ann => {
    cy = coach("cy")
    _ = log(ann, Climb { crag: "Siurana", route: "A", grade: "6a" })
    for formula in [`crag != "Ceuse"`, `crag != "Céüse"`] {
      share_as_before(ann, "cy", formula)
      expect levels_in(shared_pyramid(cy, "ann")) == "6a:1"
    }
  })
}

test "a share that was saved from words that are now refused accepts the same ascents" {
  with_indoor_share((ann, cy) => {
    // This is how "outdoor sport and trad onsights" was saved.
    share_as_before(
      ann,
      "cy",
      `outdoors and (discipline = "sport" or discipline = "trad") and style = "onsight"`,
    )
    expect totals_in(shared_pyramid(cy, "ann")) == (2, 0, 0)
      and totals_in(shared_pyramid(cy, "ann", `route in ("A", "E")`)) == (2, 0, 0)
  })
}

// ## Ids from a counter

// The first release numbered these in turn, so a hidden ascent moved the ones after it.
const old_log_with_hidden_routes: [Sql] = [
  old_member,
  """
    insert into ascent (climber_id, crag, crag_folded, route, route_folded, route_key,
      discipline, outdoors, system, grade, style, falls, rests, date)
    select 'old', 'A', 'a', n, n, n, 'sport', n % 2 = 0, 'ewbank', 20 + n, 'flash', 0, 0, '2025-06-01'
    from generate_series(1, 4) n
    """,
]

const old_log_without_them: [Sql] = [
  old_member,
  """
    insert into ascent (climber_id, crag, crag_folded, route, route_folded, route_key,
      discipline, outdoors, system, grade, style, falls, rests, date)
    select 'old', 'A', 'a', n, n, n, 'sport', true, 'ewbank', 20 + n, 'flash', 0, 0, '2025-06-01'
    from generate_series(2, 4, 2) n
    """,
]

// Tries each of the table's columns, including any that are added later, against each small number.
fn coachs_replies(rows: [Sql]) -> List<Text> {
  var replies = List<Text>()
  with_old_ascents(rows, ann => {
    cy = coach("cy")
    _ = share(ann, "cy", "outdoors")
    expect levels_in(shared_pyramid(cy, "ann", system: "ewbank")) == "24:1 23:0 22:1"
    columns = test_db.rows(
      "select column_name from information_schema.columns where table_name = 'ascent' order by 1"
    )
    for column in columns {
      field = column[0] else panic("a column has a name")
      for n in 1..=4 {
        for condition in ["{field} = {n}", "not (outdoors and {n} < {field})", "{field} in ({n})"] {
          reply = shared_pyramid(cy, "ann", condition, "ewbank")
          replies.push("{condition}: {reply.status()} {reply.body}")
        }
      }
    }
  })

  replies
}

test "no condition tells a coach that their share leaves out routes from the first release" {
  expected = coachs_replies(old_log_without_them)
  for at, reply in coachs_replies(old_log_with_hidden_routes) { expect reply == expected[at] }
}

test "a coach can't search for the gaps between the first release's ids" {
  with_old_ascents(first_release_rows, ann => {
    cy = coach("cy")
    _ = share(ann, "cy")
    expect shared_pyramid(cy, "ann", "id = 1").status() == 400
    expect shared_pyramid_csv(cy, "ann", "outdoors or not (2 > id)").status() == 400

    // The climber can still pick out their own ascents, for a pyramid or for a share.
    expect levels_in(own_pyramid(ann, "id = 1")) == "8b:1"
    expect share(ann, "cy", "id != 1").status() == 204
    expect levels_in(shared_pyramid(cy, "ann")) == ""
    expect levels_in(shared_pyramid(cy, "ann", system: "hueco")) == "V3:1"
  })
}
