// Which spellings of a crag or a route are the same name. older_releases.tests has the saved ones.
import json
import server/scenarios { TestClient }
import /src/main { with_server }
import /src/model { Climb }
import ./helpers {
  berlin_at, climber, climber_with_punctuated_names, coach, dated_levels_in, downloaded, imported,
  levels_in, log, own_pyramid, respellings, send, send_named, share, shared_pyramid, sheet_of,
  totals_in,
}

with main

// ## In a pyramid

test "a route counts once, whether its quotes were typed on a phone or on a keyboard" {
  with_server(() => {
    ann = climber("ann")
    for route in ["Rock 'n' Roll", "Rock ‘n’ Roll", `The "Nose"`, "The “Nose”"] {
      _ = log(ann, Climb { route })
    }

    expect levels_in(own_pyramid(ann)) == "6a:2"
  })
}

test "a route counts once with or without its accents, and its names are shown as typed" {
  with_server(() => {
    ann = climber("ann")
    _ = log(ann, berlin_at("Céüse", "2025-06-01"))
    _ = log(ann, berlin_at("Ceuse", "2026-06-01"))
    expect dated_levels_in(own_pyramid(ann)) == ["7a|1|2025-06-01"]
    expect levels_in(own_pyramid(ann, "since 2026")) == ""
    for condition in [`crag = "ceuse"`, `crag contains "ÉU"`, `crag like "c_us_"`] {
      expect levels_in(own_pyramid(ann, condition)) == "7a:1"
    }

    listed = ann.get("/ascents")
    expect listed.text_at("items.0.crag") == "Ceuse" and listed.text_at("items.1.crag") == "Céüse"
  })
}

// Two names, and how many crags they name.
const pairs_of_crags: [(Str, Str, Int)] = [
  ("Saint-Léger", "Saint\u{2013}Leger", 1),
  ("Siurana", "Siurana\u{200b}", 1),
  ("Siurana", "Siu\u{ad}rana", 1),
  ("Saint-Léger", "Saint Léger", 2),
  ("Flø", "Flo", 2),
  ("Май", "Маи", 2),
  ("が", "か", 2),
]

test "a long dash or an invisible character doesn't make another route, but another letter does" {
  (one, other, crags) = each(pairs_of_crags)
  with_server(() => {
    ann = climber("ann")
    for crag in [one, other] { _ = log(ann, berlin_at(crag)) }
    expect levels_in(own_pyramid(ann)) == "7a:{crags}"
    expect levels_in(own_pyramid(ann, "crag = '{other}'")) == "7a:1"
    expect levels_in(own_pyramid(ann, "crag != '{other}'")) == if crags == 1 { "" } else { "7a:1" }
  })
}

fn climber_with_pair(field: Str, one: Str, other: Str) -> TestClient {
  ann = climber("ann")
  _ = log(ann, send_named(field, one, "2025-03-01"))
  _ = log(ann, send_named(field, other, "2026-03-01"))
  ann
}

test "other spaces, signs and letters still make another name" {
  (one, other) = each(
    ("Smith Rock", "SmithRock"),
    ("Saint Léger", "Saint-Léger"),
    ("Pourquoi pas?", "Pourquoi pas"),
    ("Мой", "Мои"),
    ("Œil", "Oeil"),
  )
  with_server(() => {
    expect levels_in(own_pyramid(climber_with_pair("route", one, other))) == "7a:2"
  })
}

// ## In conditions, shares and imports

test "two spellings are one name to a pyramid, a condition, a share and an import" {
  ((one, other), field) = (each(respellings), each("route", "crag"))
  with_server(() => {
    (ann, cy) = (climber_with_pair(field, one, other), coach("cy"))
    expect totals_in(own_pyramid(ann)) == (1, 0, 0)
      and totals_in(own_pyramid(ann, "since 2026")) == (0, 0, 1)
    expect totals_in(own_pyramid(ann, "{field} = {json.quote(other)}")) == (1, 0, 0)
    expect share(ann, "cy", "{field} != {json.quote(one)}").status() == 204
    expect totals_in(shared_pyramid(cy, "ann")) == (0, 0, 0)
    expect imported(ann, sheet_of([send_named(field, other, "2025-03-01")])) == (0, 1)
  })
}

test "a search sees the spaces between words, but not those beside punctuation" {
  (found, other, search) = each(
    ("La Rambla", "Larambla", `route like "la %"`),
    ("La Rambla", `La "Rose"`, `route like "la %"`),
    ("Saint-Léger", "Saint Léger", `route contains "t - l"`),
    ("Dr. No", "Dr No", `route starts_with "dr.n"`),
  )
  with_server(() => {
    ann = climber_with_pair("route", found, other)
    expect dated_levels_in(own_pyramid(ann, search)) == ["7a|1|2025-03-01"]
  })
}

test "a share's search doesn't see a space beside a quote either" {
  with_server(() => {
    (ann, cy) = (climber_with_punctuated_names("ann"), coach("cy"))
    expect share(ann, "cy", `not route like "la %"`).status() == 204
    expect totals_in(shared_pyramid(cy, "ann")) == (3, 0, 0)
    expect totals_in(shared_pyramid(cy, "ann", `route contains "rose"`)) == (1, 0, 2)
    expect totals_in(shared_pyramid(cy, "ann", `route contains "rambla"`)) == (0, 0, 3)
  })
}

test "a share that leaves out a crag leaves it out however it's accented" {
  with_server(() => {
    (ann, cy) = (climber("ann"), coach("cy"))
    _ = log(ann, Climb { crag: "Céüse", route: "Berlin", grade: "8a" })
    _ = log(ann, Climb { crag: "Siurana", route: "A", grade: "6a" })
    expect share(ann, "cy", `crag != "Ceuse"`).status() == 204
    expect levels_in(shared_pyramid(cy, "ann")) == "6a:1"
  })
}

test "a name that starts with an apostrophe is one route, whether it's logged or imported" {
  with_server(() => {
    ann = climber("ann")
    climb = Climb { route: "'96 Special" }
    _ = log(ann, climb)
    expect imported(ann, sheet_of([climb])) == (0, 1) and downloaded(ann)[0][2] == climb.route
  })
}

// ## Names that are refused

test "a name that has only invisible characters and spaces is refused, as an empty one is" {
  with_server(() => {
    ann = climber("ann")
    for name in ["\u{200b}", " \u{ad}\u{a0}\u{200e} "] {
      for (climb, empty) in [
        (Climb { route: name }, Climb { route: "" }),
        (berlin_at(name), berlin_at("")),
      ] {
        refusal = send(ann, climb)
        expect refusal.status() == 400 and refusal.body == send(ann, empty).body
      }
    }
  })
}
