// A climber's own pyramid.
import tasks
import server/scenarios { anonymous }
import /src/main { with_server }
import /src/model { Climb }
import ./helpers {
  climber, climber_with_mixed_log, climber_with_sends, csv_rows_in, imported, levels_in, log,
  mixed_sheet, move_row_to_end, own_pyramid, own_pyramid_csv, totals_in,
}

with main

// ## Levels and grades

test "a pyramid has a climber's own sends, in the system that they pick" {
  with_server(() => {
    (ann, bo) = (climber("ann"), climber("bo"))
    expect own_pyramid(ann, system: "yds").body
      == `{"system":"yds","condition":"","routes":0,"left_out":{"by_system":0,"by_condition":0},"levels":[]}`

    _ = log(ann, Climb { route: "A", grade: "6b" })
    _ = log(ann, Climb { route: "B", system: "yds", grade: "5.10a" })
    _ = log(ann, Climb { route: "C", system: "uiaa", grade: "VI+" })
    _ = log(ann, Climb { route: "D", grade: "8a", falls: 3 })
    _ = log(ann, Climb { route: "E", grade: "8a", rests: 1 })
    _ = log(ann, Climb { route: "F", grade: "8a", style: "attempt" })
    _ = log(ann, Climb { route: "G", discipline: "boulder", system: "font", grade: "7A" })
    _ = log(bo, Climb { route: "A", grade: "9a", date: "2020-01-01" })
    expect levels_in(own_pyramid(ann)) == "6b:1 6a+:0 6a:2"
    expect levels_in(own_pyramid(ann, system: "yds")) == "5.10c:1 5.10b:0 5.10a:2"
    expect levels_in(own_pyramid(ann, system: "hueco")) == "V6:1"
    expect own_pyramid(ann).int_at("routes") == 3
    expect ann.get("/pyramid").status() == 400 and own_pyramid(ann, system: "uk").status() == 400
    expect own_pyramid(anonymous()).status() == 401
  })
}

// Each row is one difficulty, in French, YDS and Ewbank grades. They aren't from the pinned chart.
const equal_grades: [[Str; 3]] = [["5c", "5.9", "17"], ["6a", "5.10a", "18"], ["7a", "5.11d", "24"]]

test "routes of one difficulty are on one level, whichever system each was graded in" {
  with_server(() => {
    ann = climber("ann")
    for row, equal in equal_grades {
      for column, system in ["french", "yds", "ewbank"] {
        _ = log(ann, Climb { route: "Route {row}{column}", system, grade: equal[column] })
      }
    }

    expect levels_in(own_pyramid(ann, system: "yds"))
        .words()
        .filter(level => not level.ends_with(":0"))
      == ["5.11d:3", "5.10a:3", "5.9:3"]
  })
}

test "anyone can see how the systems line up" {
  with_server(() => {
    charts = anonymous().get("/systems")
    expect charts.text_at("0.system") == "french" and charts.text_at("1.system") == "yds"
    expect charts.json_at("0.bands.11") == `["6b","6b+"]`
    expect charts.json_at("1.bands.11") == `["5.10c","5.10d"]`
  })
}

test "a pyramid downloads as a sheet, under the same condition" {
  with_server(() => {
    ann = climber_with_sends("ann")
    sheet = own_pyramid_csv(ann, "outdoors since last spring")
    expect sheet.header("content-type") == "text/csv; charset=utf-8"
    expect sheet.header("content-disposition").contains(`attachment; filename="pyramid-french.csv"`)
    expect csv_rows_in(sheet)
      == ["Grade (french)|Routes|Latest first send", "6a|1|2026-03-01", "5c+|0|", "5c|1|2026-06-01"]
    expect csv_rows_in(own_pyramid_csv(ann, system: "font"))
      == ["Grade (font)|Routes|Latest first send"]
    expect own_pyramid_csv(ann, "weather").status() == 400

    _ = log(ann, Climb { route: "Slab", grade: "5b" })
    expect csv_rows_in(own_pyramid_csv(ann, system: "yds")).last() == "5.8|1|2026-06-01"
  })
}

// ## Which ascent of a route counts

test "a route counts once, and its next clean ascent takes over if the first is deleted" {
  with_server(() => {
    ann = climber("ann")
    _ = log(ann, Climb { route: "La Rambla", date: "2026-06-01" })
    first = log(ann, Climb { crag: "siurana", route: "la  rambla", date: "2025-06-01" })
    expect levels_in(own_pyramid(ann)) == "6a:1"
    expect own_pyramid(ann).text_at("levels.0.latest") == "2025-06-01"
    _ = ann.delete("/ascents/{first}")
    expect own_pyramid(ann).text_at("levels.0.latest") == "2026-06-01"
  })
}

test "of a day's clean ascents, the one logged first counts, wherever the database keeps it" {
  with_server(() => {
    ann = climber("ann")
    ids = ["6b", "6a", "7a", "6c"].map(grade => log(ann, Climb { route: "A", grade }))
    for id in ids.reversed() { move_row_to_end(id) }
    expect levels_in(own_pyramid(ann)) == "6b:1"
    expect levels_in(own_pyramid(ann, `grade != "6b"`)) == ""

    // A new ascent doesn't take the place that a deleted one has left.
    for id in ids[..2] { expect ann.delete("/ascents/{id}").status() == 204 }
    _ = log(ann, Climb { route: "A", grade: "5c" })
    expect levels_in(own_pyramid(ann)) == "7a:1"

    var page = ann.get("/ascents?limit=1")
    var listed: List<Text> = [page.text_at("items.0.grade")]
    for _ in 0..2 {
      page = ann.get("/ascents?limit=1&after={page.text_at("next")}")
      listed.push(page.text_at("items.0.grade"))
    }

    expect listed == ["5c", "6c", "7a"]
  })
}

test "ascents that are logged at once on one day are all kept, and the earliest listed counts" {
  with_server(() => {
    ann = climber("ann")
    _ = tasks.map_index(4, at => log(ann, Climb {
      route: "A",
      grade: ["6a", "6b", "6c", "7a"][at],
    }))

    expect levels_in(own_pyramid(ann)) == "{ann.get("/ascents").text_at("items.3.grade")}:1"
  })
}

test "ascents of one route that are logged at once count once" {
  with_server(() => {
    ann = climber("ann")
    _ = tasks.map_index(4, at => log(ann, Climb { route: "A", date: "2026-06-0{4 - at}" }))
    pyramid = own_pyramid(ann)
    expect levels_in(pyramid) == "6a:1" and pyramid.text_at("levels.0.latest") == "2026-06-01"
  })
}

// ## What's left out

test "a pyramid says how many sent routes its system can't show" {
  with_server(() => {
    ann = climber("ann")
    expect totals_in(own_pyramid(ann)) == (0, 0, 0)
    _ = imported(ann, mixed_sheet)
    expect totals_in(own_pyramid(ann)) == (3, 2, 0)
    expect totals_in(own_pyramid(ann, system: "font")) == (2, 3, 0)
  })
}

test "of the other sent routes, a pyramid says how many its condition rejects" {
  with_server(() => {
    ann = climber_with_mixed_log("ann")
    expect totals_in(own_pyramid(ann, "since 2026")) == (2, 2, 1)
    expect totals_in(own_pyramid(ann, "since 2026", "hueco")) == (1, 3, 1)
    expect totals_in(own_pyramid(ann, "redpoints")) == (1, 2, 2)
    expect totals_in(own_pyramid(ann, "boulders")) == (0, 2, 3)
      and levels_in(own_pyramid(ann, "boulders")) == ""
    expect totals_in(own_pyramid(ann, `grade >= "5.12c"`, "yds")) == (2, 2, 1)
    expect totals_in(own_pyramid(ann, "falls > 0", "yds")) == (0, 2, 3)
  })
}

test "what's left out follows the log, as a first ascent is deleted and a project is sent" {
  with_server(() => {
    ann = climber_with_mixed_log("ann")
    oldest = ann.get("/ascents").int_at("items.9.id")  // Berlin, in 2025
    expect ann.delete("/ascents/{oldest}").status() == 204
    expect totals_in(own_pyramid(ann, "since 2026")) == (3, 2, 0)

    _ = log(ann, Climb {
      crag: "Bishop",
      route: "The Mandala",
      discipline: "boulder",
      system: "hueco",
      grade: "V12",
      date: "2026-05-07",
    })

    expect totals_in(own_pyramid(ann, "since 2026")) == (3, 3, 0)
  })
}
