// The routes that move a climber's whole log as a sheet.
import csv
import error
import server/db
import server/http { SignedIn }
import server/sheets
import server/slots
import server/verbs { Verbs }
import ./access
import ./ascents { Ascent }
import ./columns { Column }

pub fn add_routes(edit router: http.Router<Text>) {
  router.with(http.Options { cpu: 2s, time_limit: 3m }, group => {
    group.read("GET /ascents.csv", download)
  })
}

// A full log takes seconds and much memory. So a member moves one sheet at a time, and their others
// wait without a connection.
fn in_turn(member: SignedIn<Text>, work: fn() -> http.Response fails error.Error) -> http.Response {
  slots.run_when_free("sheets of {member.id}", () => 1, 2m, work)
    else fail error.new(429, "too many of your sheets are in progress", code: "too_many")
}

fn download(climber: SignedIn<Text>) -> http.Response {
  in_turn(climber, () => {
    var sheet = "\u{feff}"  // Without this mark, Excel shows accents wrongly.
    csv.add_exact_row(edit sheet, Column.all.map(column => "{column.name}"), ',')
    log = access.own_ascents(climber)
    db.each_batch<Ascent>("select * from {log} order by date, place_in_day", batch => {
      for ascent in batch { csv.add_exact_row(edit sheet, columns.cells_of(ascent), ',') }
    })

    http.bytes(200, sheets.content_type, sheet.into_bytes()).as_attachment("ascents.csv")
  })
}
