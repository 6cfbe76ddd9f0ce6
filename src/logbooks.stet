// The routes that move a climber's whole log as a sheet.
import csv
import error
import json { Json }
import sql { Row }
import server/db { Tx }
import server/http { Request, SignedIn }
import server/sheets
import server/slots
import server/verbs { Verbs }
import ./access
import ./ascents { Ascent, Checked }
import ./columns { Column }
import ./imports { Addition, LoggedFacts }
import ./parameters
import ./uploads

pub fn add_routes(edit router: http.Router<Text>) {
  router.with(http.Options { cpu: 2s, time_limit: 5m }, group => {
    group.read("GET /ascents.csv", download)

    // A body that's all commas is one row of ten million cells, which needs more than the default.
    group.with(http.Options { max_body: 10_000_000, memory: 768 << 20 }, large => {
      large.write("POST /ascents.csv", import_sheet)
    })
  })
}

// A full log takes seconds and much memory. So a member moves one sheet at a time, and their others
// wait without a connection.
fn in_turn(member: SignedIn<Text>, work: fn() -> http.Response fails error.Error) -> http.Response {
  slots.run_when_free("sheets of {member.id}", () => 1, 2m, work)
    else fail error.new(429, "too many of your sheets are in progress", code: "too_many")
}

fn download(climber: SignedIn<Text>) -> http.Response {
  in_turn(climber, () => {
    var sheet = "\u{feff}"  // Without this mark, Excel shows accents wrongly.
    csv.add_exact_row(edit sheet, Column.all.map(column => "{column.name}"), ',')
    log = access.own_ascents(climber)
    db.each_batch<Ascent>("select * from {log} order by date, place_in_day", batch => {
      for ascent in batch { csv.add_exact_row(edit sheet, columns.cells_of(ascent), ',') }
    })

    http.bytes(200, sheets.content_type, sheet.into_bytes()).as_attachment("ascents.csv")
  })
}

fn import_sheet(climber: SignedIn<Text>, request: Request, body: http.TextBody) -> http.Response {
  // Nothing is saved by a preview, or from a sheet that has a bad row.
  claim before db.transaction(_) {
    asks_for_preview(_) returned false and uploads.read(_, _) returned :good(_)
  }

  is_preview = asks_for_preview(request)
  in_turn(climber, () => {
    // The rows are checked first, since a transaction can't wait that long between statements.
    now = Clock.now()
    upload = request.compute(() => Frozen.of(uploads.read(body.text, now)))
    match upload {
      :bad(rows) => http.json(400, json.encode(rows))
      :good(sheet) => {
        added = if is_preview {
          db.snapshot(tx => plan(edit tx, climber, sheet).size)
        } else {
          save(climber, sheet)
        }

        http.json(200, json.encode(Counts { added, skipped: sheet.size - added }))
      }
    }
  })
}

// An `http.Query` would take other values too, and could import what was only meant to be tried.
fn asks_for_preview(request: Request) -> Bool {
  match parameters.values_of(request, "preview") {
    [] | ["false"] => false
    ["true"] => true
    else => fail error.bad_request("the only parameter is preview, which must be true or false")
  }
}

data Counts is Json { added: Int, skipped: Int }
data NewRow is Row { id: Int, ascent: Checked, place_in_day: Int }

fn plan(edit tx: Tx, climber: SignedIn<Text>, sheet: [Checked]) -> List<Addition> {
  // The plan is for the log that this transaction read, and fits in it.
  claim if succeeds {
    any imports.additions(compared, facts) returned planned {
      planned == result
        and facts == sheet.map(ascent => ascent.facts)
        and compared.size + result.size <= 50_000
        and any db.Tx.all<LoggedFacts>(_, _) returned rows { rows == compared }
    }
  }

  log = tx.all<LoggedFacts>("""
    select route_key, discipline, outdoors, system, grade, style, falls, rests, date, place_in_day
    from {access.own_ascents(climber)}
    """)
  additions = imports.additions(log, sheet.map(ascent => ascent.facts))
  ascents.check_room(log.size, additions.size)
  additions
}

// Postgres takes two long imports for a conflict even if they're to different logs, and each would
// keep undoing the other. So all members' imports are saved one at a time.
fn save(climber: SignedIn<Text>, sheet: [Checked]) -> Int {
  slots.run_when_free(
    "saving imports",
    () => 1,
    1m,
    () => db.transaction(tx => add(edit tx, climber, sheet)),
  ) else fail error.unavailable("too many imports are waiting to be saved")
}

spec fn are_rows_for(rows: [NewRow], additions: [Addition], sheet: [Checked]) -> Bool {
  rows.size == additions.size and every at, new in additions {
    new.at < sheet.size
      and rows[at].ascent == sheet[new.at]
      and rows[at].place_in_day == new.place_in_day
  }
}

// Returns how many were added.
fn add(edit tx: Tx, climber: SignedIn<Text>, sheet: [Checked]) -> Int {
  claim before db.Tx.insert_all<access.Ascents, sql.OneOwner, NewRow>(_, _, items, _) {
    any plan(_, _, planned) returned additions {
      planned == sheet and are_rows_for(items, additions, sheet)
    }
  }

  claim if succeeds {
    db.Tx.insert_all<access.Ascents, sql.OneOwner, NewRow>(_, _, _, _) called
  }

  rows = plan(edit tx, climber, sheet).map(new => {
    NewRow { id: ascents.new_id(), ascent: sheet[new.at], place_in_day: new.place_in_day }
  })

  tx.insert_all(access.own_ascents(climber), rows)
}
