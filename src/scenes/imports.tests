// Importing a sheet into a log.
import csv
import json
import tasks
import server/db
import server/scenarios { anonymous }
import server/test_db
import /src/main { with_server }
import /src/model { Climb }
import ./helpers {
  berlin_at, climber, climber_with_punctuated_names, coach, copy_every_ascent, dated_levels_in,
  downloaded, header, imported, levels_in, listed_climbs, log, own_pyramid, preview, sample_sheet,
  send, send_sheet, share, shared_pyramid, sheet_of,
}

with main

// ## Which rows are added

test "an imported sheet is in the pyramids and the download" {
  with_server(() => {
    ann = climber("ann")
    expect send_sheet(ann, sample_sheet).body == `{"added":5,"skipped":0}`
    expect dated_levels_in(own_pyramid(ann))
      == ["7c|1|2025-06-01", "7b+|0|", "7b|0|", "7a+|1|2026-05-02"]
    expect levels_in(own_pyramid(ann, system: "font")) == "7A+:1"

    rows = csv.rows(sample_sheet.replace("flash,,", "flash,0,0"), ',')
    expect downloaded(ann) == [rows[2], rows[3], rows[4], rows[5], rows[1]]
  })
}

test "each logged ascent causes one matching row to be skipped" {
  with_server(() => {
    ann = climber("ann")
    expect imported(ann, sample_sheet) == (5, 0)
    expect imported(ann, sample_sheet) == (0, 5)
    expect imported(ann, sample_sheet.replace("Céüse", "CEUSE")) == (0, 5)

    with_a_lap = "{sample_sheet}\n{sample_sheet.lines()[4]}"
    expect imported(ann, with_a_lap) == (1, 5)
    expect imported(ann, with_a_lap) == (0, 6)
    expect imported(ann, sample_sheet.replace("redpoint,2", "redpoint,3")) == (1, 4)
    expect downloaded(ann).size == 7 and downloaded(ann)[0][1] == "Céüse"
    expect imported(climber("bo"), sample_sheet) == (5, 0)
  })
}

test "a row that differs from a logged ascent in any one field is new" {
  with_server(() => {
    ann = climber("ann")
    logged = Climb { route: "A", system: "ewbank", grade: "3" }
    _ = log(ann, logged)
    for other in [
      Climb { ..logged, date: "2026-06-02" },
      Climb { ..logged, crag: "Margalef" },
      Climb { ..logged, route: "B" },
      Climb { ..logged, discipline: "trad" },
      Climb { ..logged, outdoors: false },
      Climb { ..logged, system: "french" },
      Climb { ..logged, grade: "4" },
      Climb { ..logged, style: "flash" },
      Climb { ..logged, falls: 1 },
      Climb { ..logged, rests: 1 },
    ] {
      expect imported(ann, sheet_of([other])) == (1, 0)
    }
  })
}

test "new rows count as logged in the sheet's order, after those that were there" {
  with_server(() => {
    ann = climber("ann")
    berlin = berlin_at("Siurana")
    first = log(ann, berlin)
    expect imported(ann, sheet_of(["7b", "7a", "7a+"].map(grade => Climb { ..berlin, grade })))
      == (2, 1)
    expect downloaded(ann).map(row => row[6]) == ["7a", "7b", "7a+"]
    expect levels_in(own_pyramid(ann)) == "7a:1"
    expect ann.delete("/ascents/{first}").status() == 204
    expect levels_in(own_pyramid(ann)) == "7b:1"

    // Of two matching rows, it's the earlier that's skipped.
    _ = imported(ann, sheet_of(["7b", "6a", "7b"].map(grade => Climb { ..berlin, grade })))
    _ = log(ann, Climb { ..berlin, grade: "5c" })
    expect downloaded(ann).map(row => row[6]) == ["7b", "7a+", "6a", "7b", "5c"]
  })
}

test "a share's condition covers imported ascents, and a stranger can't import" {
  with_server(() => {
    (ann, cy) = (climber("ann"), coach("cy"))
    expect share(ann, "cy", `crag != "Ceuse"`).status() == 204
    _ = imported(ann, sample_sheet)
    expect levels_in(shared_pyramid(cy, "ann")) == "7a+:1" and downloaded(cy).is_empty()
    expect send_sheet(anonymous(), sample_sheet).status() == 401
  })
}

// ## Reading a sheet

test "a sheet may be as a European spreadsheet saves it, but not in Latin-1" {
  with_server(() => {
    ann = climber("ann")
    lines: List<Text> = [
      "\u{feff}Route;Crag;Date;Grade;System;Style;Discipline;Outdoors",
      "Pink, left; The Depot ;2026-03-01;6B;French;Top Rope;Sport;No",
      ";;;;;;;",
    ]
    expect imported(ann, lines.join("\r\n")) == (1, 0)
    expect imported(ann, header) == (0, 0)

    latin_1 = sample_sheet.char_list().map(char => u8(Int(char)))
    without_date = sample_sheet.lines().map(line => line.cut(',').1 else "").join("\n")
    expect send_sheet(ann, "").status() == 400 and send_sheet(ann, latin_1).status() == 400
    for (sheet, column) in [
      (without_date, "date"),
      (sample_sheet.replace("falls", "fall"), "fall"),
    ] {
      refusal = send_sheet(ann, sheet)
      expect refusal.status() == 400 and refusal.text_at("error").starts_with("{column}: ")
      expect not refusal.contains("bad_rows")
    }

    expect listed_climbs(ann) == [
      Climb {
        crag: "The Depot",
        route: "Pink, left",
        grade: "6b",
        style: "top_rope",
        outdoors: false,
        date: "2026-03-01",
      },
    ]
  })
}

test "an import ignores its content type and idempotency key, and reads numbers as JSON does" {
  with_server(() => {
    ann = climber_with_punctuated_names("ann")
      .with_header("content-type", "text/plain")
      .with_header("idempotency-key", "k")
    replies = ["2.0", "2.0", "3", "02"].map(falls => {
      sheet = "{header}\n2026-06-01,Siurana,A,sport,true,french,7a,redpoint,{falls},0"
      ann.call_with_bytes("POST", "/ascents.csv", sheet)
    })

    expect replies[0].body == `{"added":1,"skipped":0}`
    expect replies[1].body == `{"added":0,"skipped":1}`
    expect replies[2].body == `{"added":1,"skipped":0}`

    refusal = replies[3]
    expect refusal.status() == 400 and refusal.int_at("problems.size") == 1
    expect refusal.int_at("problems.0.row") == 2 and refusal.text_at("problems.0.field") == "falls"
  })
}

test "a sheet with bad rows adds nothing, and its reply lists them" {
  with_server(() => {
    ann = climber("ann")
    (good, bad) = (Climb { route: "A\nB" }, Climb { route: "A", grade: "7z" })
    reply = send_sheet(ann, """
      {sheet_of([good, bad])}
      03/04/2026,Siurana,A,sport,true,french,7a,redpoint,0,0
      2026-06-01,Siurana,A,boulder,true,french,7a,redpoint,0,0
      2026-06-01,Siurana,A,sport,true,french,7a,redpoint,0
      """)
    expect reply.status() == 400 and reply.int_at("bad_rows") == 4
    expect json.parse(reply.body).at("problems").items().map(problem => problem.json()) == [
      `{"row":3,"error":"grade: isn't a grade of that system","field":"grade"}`,
      `{"row":5,"error":"date: must be a date, such as 2026-03-04","field":"date"}`,
      `{"row":6,"error":"system: doesn't grade that discipline","field":"system"}`,
      `{"row":7,"error":"a row must have 10 cells, and this has 9"}`,
    ]

    many = send_sheet(ann, sheet_of(List.filled(150, bad)))
    expect many.int_at("bad_rows") == 150 and many.int_at("problems.size") == 100
    expect many.int_at("problems.0.row") == 2 and many.int_at("problems.99.row") == 101
    expect downloaded(ann).is_empty()
  })
}

// ## Previews

test "a preview gets the import's reply or refusal, and changes nothing" {
  with_server(() => {
    ann = climber("ann")
    expect imported(ann, sample_sheet, preview) == (5, 0) and downloaded(ann).is_empty()
    for sheet in [
      "",
      sample_sheet.replace("7c+", "7z"),
      sample_sheet,
      sample_sheet.replace("V7", "V8"),
    ] {
      before = test_db.rows("select * from ascent order by id")
      tried = send_sheet(ann, sheet, preview)
      expect test_db.rows("select * from ascent order by id") == before
      real = send_sheet(ann, sheet, "?preview=false")
      expect tried.status() == real.status() and tried.body == real.body
    }

    expect downloaded(ann).size == 6
  })
}

test "any other parameter or value is refused, so that a slip doesn't import" {
  with_server(() => {
    ann = climber("ann")
    for options in [
      "preveiw=true",
      "Preview=true",
      "preview",
      "preview=",
      "preview=1",
      "preview=TRUE",
      "preview=true&system=yds",
      "preview=true&preview=false",
      "preview=false&x",
    ] {
      expect send_sheet(ann, sample_sheet, "?{options}").status() == 400
    }

    expect downloaded(ann).is_empty()
  })
}

// ## Races and failures

test "a sheet whose new rows don't all fit in the log adds none, even as it races an ascent" {
  set_time_limit(120s)
  with_server(() => {
    ann = climber("ann")
    (a, b, c) = (Climb { route: "A" }, Climb { route: "B" }, Climb { route: "C" })
    _ = log(ann, a)
    copy_every_ascent(49_998)
    for options in [preview, ""] {
      refusal = send_sheet(ann, sheet_of([b, c]), options)
      expect refusal.status() == 409 and refusal.text_at("code") == "log_full"
    }

    expect imported(ann, sheet_of([a, b]), preview) == (1, 1)
    replies =
      tasks.all(() => send_sheet(ann, sheet_of([a, b])).status(), () => send(ann, c).status())
    expect replies is (200, 409) | (409, 201)
    expect test_db.rows("select count(*) from ascent")[0][0] == "50000"
    expect imported(ann, sheet_of([a, a])) == (0, 2)
  })
}

test "a sheet that's sent twice at once is added once, and an ascent isn't logged in its midst" {
  with_server(() => {
    ann = climber("ann")
    sheet = sheet_of(["A", "B"].map(route => Climb { route }))
    (one, other, _) = simulate(only: [], () => {
      tasks.all(
        () => imported(ann, sheet),
        () => imported(ann, sheet),
        () => log(ann, Climb { route: "C" }),
      )
    })

    expect [one, other].sorted() == [(0, 2), (2, 0)]
    expect downloaded(ann).map(row => row[2]).join("") is "ABC" | "CAB"
  })
}

test "two imports of one sheet at once leave its five ascents" {
  with_server(() => {
    ann = climber("ann")
    expect tasks.map_index(2, _ => imported(ann, sample_sheet)).sorted() == [(0, 5), (5, 0)]
    expect downloaded(ann).size == 5
  })
}

test "whatever fails, an import adds all of its rows or none, and a retry adds the rest" {
  with_server(() => {
    ann = climber("ann")
    reply = simulate(() => send_sheet(ann, sample_sheet))
    saved = downloaded(ann).size
    expect saved == 5 or (saved == 0 and reply.end is not :status(200))
    expect imported(ann, sample_sheet) == (5 - saved, saved)
  })
}

// The rows are sent about a thousand at a time.
test "if the database refuses a long sheet's last row, none of the others stay" {
  with_server(() => {
    ann = climber("ann")
    with db.Pool = db.new_pool(), db.Db = test_db.of_scene() {
      _ = db.execute("alter table ascent add check (route <> '2499')")
    }

    expect send_sheet(ann, sheet_of(List.filled_by(2500, at => Climb { route: "{at}" }))).status()
      == 400
    expect downloaded(ann).is_empty()
  })
}
