// The routes that show a pyramid.
import csv
import error
import json { Json }
import sql { Row }
import time { Date }
import server/db { Tx }
import server/http { SignedIn }
import server/marks
import server/sheets
import server/slots
import server/verbs { Verbs }
import ./access { View }
import ./climbs { Style }
import ./conditions { Condition }
import ./grades { System }
import ./pyramid { Entry, LeftOut, Pyramid }
import ./condition_sql

pub fn add_routes(edit router: http.Router<Text>) {
  // A full log takes a third of the default CPU time, which leaves too little on a slow machine.
  // The database takes about 80 seconds over slow/costliest_conditions.py's worst.
  router.with(http.Options { cpu: 2s, time_limit: 3m }, group => {
    group.read("GET /pyramid", show_own)
    group.read("GET /pyramid.csv", download_own)
    group.read("GET /climbers/:name/pyramid", show_shared)
    group.read("GET /climbers/:name/pyramid.csv", download_shared)
  })
}

data Choices is http.Query { system: System, condition: conditions.Typed = "" }

// `condition` is the formula that was applied, which shows how plain words were read. A coach's
// report has the `share` that was applied too.
data Report is Json {
  system: System,
  condition: Text,
  share: Condition?,
  routes: Int,
  left_out: LeftOut,
  levels: List<ReportLine>,
}

data ReportLine is Json { grade: Text, routes: Int, latest: Date? }

fn show_own(climber: SignedIn<Text>, choices: Choices) -> Report {
  in_turn(climber, tx => report(edit tx, access.own_view(climber), choices))
}

fn download_own(climber: SignedIn<Text>, choices: Choices) -> http.Response {
  show_own(climber, choices).to_sheet()
}

fn show_shared(coach: SignedIn<Text>, name: Str, choices: Choices) -> Report {
  in_turn(coach, tx => {
    view = access.shared_view(edit tx, coach, name)
    report(edit tx, view, choices)
  })
}

fn download_shared(coach: SignedIn<Text>, name: Str, choices: Choices) -> http.Response {
  show_shared(coach, name, choices).to_sheet()
}

// A costly condition on a full log can hold a connection until the request's time runs out. So a
// member only builds a few pyramids at once, and their others wait without a connection.
const max_building = 2

fn in_turn(member: SignedIn<Text>, build: marks.Snapshot<Tx, Report, error.Error>) -> Report {
  slots.run_when_free("pyramids of {member.id}", () => max_building, 20s, () => db.snapshot(build))
    else fail error.new(429, "too many of your pyramids are being built", code: "too_many")
}

spec fn are_entries_of(
  entries: [Entry],
  rows: [EntryRow],
  hidden: Set<Int>,
  accepted: Set<Int>,
) -> Bool {
  entries.size == rows.size and every at, row in rows {
    entry = entries[at]
    (entry.verdict == :hidden) == hidden.has(row.id)
      and (entry.verdict == :wanted) == (accepted.has(row.id) and not hidden.has(row.id))
      and entry.route_key == row.route_key
      and entry.grade == row.system.grade_named(row.grade)
      and (entry.style, entry.falls, entry.rests) == (row.style, row.falls, row.rests)
      and (entry.date, entry.place_in_day) == (row.date, row.place_in_day)
  }
}

spec fn shows(shown: Report, built: Pyramid) -> Bool {
  levels = built.levels
  shown.routes == levels.sum(level => level.routes)
    and shown.left_out == built.left_out
    and shown.levels.size == levels.size
    and every at, line in shown.levels {
      level = levels[at]
      line.grade == level.grade.name()
        and line.routes == level.routes
        and line.latest == level.latest
    }
}

fn report(edit tx: Tx, view: View, choices: Choices) -> Report {
  // The pyramid is of all the rows that were read. It hides those that the database found outside
  // this view's share, and of the rest it wants just those that passed the condition that was
  // typed.
  claim before pyramid.build(entries, system) {
    system == choices.system and any conditions.read(typed, read_in, read_for, _) returned wanted {
      typed == choices.condition
        and read_in == system
        and identical(read_for, view)
        and any condition_sql.hidden_ids(_, limited) returned outside {
          identical(limited, view)
            and any condition_sql.accepted_ids(_, viewed, skipped, asked) returned ids {
              identical(viewed, view)
                and skipped == outside.keys()
                and asked == wanted
                and any db.Tx.all<EntryRow>(_, _) returned rows {
                  are_entries_of(entries, rows, outside, ids)
                }
            }
        }
    }
  }

  claim if succeeds {
    any pyramid.build(_, _) returned built { shows(result, built) }
  }

  // Only the climber is ever sent a pyramid that doesn't say what limits it.
  claim if succeeds {
    match result.share {
      some(share) => not view.is_own and share == view.share
      none => view.is_own
    }
  }

  // This comes first, since a refusal shouldn't wait for a slow share.
  condition = conditions.read(choices.condition, choices.system, view, Clock.now())
  hidden = condition_sql.hidden_ids(edit tx, view)
  accepted = condition_sql.accepted_ids(edit tx, view, hidden.keys(), condition)
  log = tx.all<EntryRow>("select * from {view.ascents}")
  Pyramid { levels, left_out } =
    pyramid.build(log.map(row => row.entry(hidden, accepted)), choices.system)
  Report {
    system: choices.system,
    condition: condition.formula,
    share: if view.is_own { none } else { view.share },
    routes: levels.sum(level => level.routes),
    left_out,
    levels: levels.map(level => {
      ReportLine { grade: level.grade.name(), routes: level.routes, latest: level.latest }
    }),
  }
}

fn Report.to_sheet(self) -> http.Response {
  // The grades aren't marked as words, or a spreadsheet would show 5.9 as '5.9.
  var sheet = csv.Writer.for_people(',')
  sheet.write_row(["Grade ({@system.name})", "Routes", "Latest first send"])
  for level in @levels {
    sheet.write_row([level.grade, "{level.routes}", level.latest.map(day => "{day}") else ""])
  }

  sheets.download("pyramid-{@system.name}.csv", sheet)
}

// The columns from which a pyramid's `Entry` is made.
data EntryRow is Row {
  id: Int,
  route_key: Text,
  system: System,
  grade: Text,
  style: Style,
  falls: Int,
  rests: Int,
  date: Date,
  place_in_day: Int,
}

fn EntryRow.entry(self, hidden: Set<Int>, accepted: Set<Int>) -> Entry {
  Entry {
    route_key: @route_key,
    grade: @system.grade_named(@grade) else panic("a grade is checked before it's saved"),
    style: @style,
    falls: @falls,
    rests: @rests,
    date: @date,
    place_in_day: @place_in_day,
    verdict: if hidden.has(@id) {
      :hidden
    } else if accepted.has(@id) {
      :wanted
    } else {
      :rejected
    },
  }
}
