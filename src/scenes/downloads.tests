// Downloading a log, and importing it again.
import random
import server/scenarios { anonymous }
import /src/main { with_server }
import /src/model { Climb }
import ./helpers {
  climber, coach, downloaded, expect_round_trip, log, move_row_to_end, send, share,
}

with main

test "a download has the whole log, oldest first, and each day in the order of logging" {
  with_server(() => {
    ann = climber("ann")
    first = log(ann, Climb { route: "B", crag: " Céüse ", grade: "7A+", style: "attempt" })
    _ = log(ann, Climb { route: "A", falls: 2, rests: 1, outdoors: false, style: "top_rope" })
    for _ in 0..2 {
      _ = log(ann, Climb { route: "Cling, Start", date: "2025-01-01" })
    }

    move_row_to_end(first)
    expect downloaded(ann).map(row => row.join("|")) == [
      "2025-01-01|Siurana|Cling, Start|sport|true|french|6a|redpoint|0|0",
      "2025-01-01|Siurana|Cling, Start|sport|true|french|6a|redpoint|0|0",
      "2026-06-01|Céüse|B|sport|true|french|7a+|attempt|0|0",
      "2026-06-01|Siurana|A|sport|false|french|6a|top_rope|2|1",
    ]

    sheet = ann.get("/ascents.csv")
    expect sheet.header("content-type") == "text/csv; charset=utf-8"
    expect sheet.header("content-disposition").contains(`attachment; filename="ascents.csv"`)
  })
}

test "a download marks a name that would run as a formula, and a share doesn't give it away" {
  with_server(() => {
    (ann, cy) = (climber("ann"), coach("cy"))
    _ = log(ann, Climb { crag: "@home", route: "=1+1" })
    _ = share(ann, "cy")
    expect downloaded(ann)[0][1..3].join("|") == "'@home|'=1+1"
    expect downloaded(cy).is_empty()
    expect anonymous().get("/ascents.csv").status() == 401
  })
}

// ## There and back

const awkward_names: [Str] = [
  "=1+1",
  "'=1+1",
  "'Tis",
  "-Minus",
  "@home",
  "007",
  `Say "hi", then;=go`,
  "Two\nlines",
]

test "a download with awkward names runs no formula, and imports as the same log" {
  with_server(() => {
    ann = climber("ann")
    for route in awkward_names { _ = log(ann, Climb { route }) }
    _ = log(ann, Climb { route: "=".repeat(100) })
    for row in downloaded(ann) { expect not row.any(cell => cell[0] is '=' | '-' | '@') }
    expect_round_trip(ann, 9)
  })
}

const name_pieces: [Str] = [
  "a",
  "É",
  "7",
  "'",
  `"`,
  "=",
  "+",
  "-",
  "@",
  "＝",
  ",",
  ";",
  "\\",
  " ",
  "\t",
  "\r",
  "\n",
  "\u{a0}",
  "\u{feff}",
  "\u{200b}",
  "\u{1}",
]

test "a log of drawn names and ascents imports as the same log" (seed: u32) {
  with_server(() => {
    var rng = random.new(seed), logged = 0
    ann = climber("ann")
    for _ in 0..40 {
      names = List.filled_by(2, _ => {
        List.filled_by(1 + rng.below(6), _ => name_pieces[rng.below(name_pieces.size)]).join("")
      })

      // A name with nothing visible is refused.
      climb = Climb { ..model.random_ascent(edit rng), crag: names[0], route: names[1] }
      if send(ann, climb).status() == 201 { logged += 1 }
    }

    expect logged > 0
    expect_round_trip(ann, logged)
  })
}
