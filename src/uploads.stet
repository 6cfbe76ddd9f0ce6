// Reads the sheet that a climber has sent.
import csv
import error
import json { Json }
import unicode
import ./ascents { Checked }
import ./columns { Header }

pub type Upload = good(List<Checked>) | bad(BadRows)

// `problems` has only the first of the bad rows.
pub data BadRows is Json { error: Text, bad_rows: Int, problems: List<Problem> }

pub data Problem is Json { row: Int, error: Text, field: Text? }

const max_problems = 100

// Fails with a plain 400 if the sheet or its header can't be read.
pub fn read(sheet: Str, now: Moment) -> Upload {
  text = sheet.trim_prefix("\u{feff}")
  separator = separator_of(text)
  strict = csv.repair(text, separator, csv.Leniency { trim_around_quotes: true })
  var reader = csv.reader(strict, separator)

  // The reader skips blank lines, even before the header.
  has_header = advance(edit reader) and reader.row_number == 1
  error.check(has_header, "the first row must name the columns")
  header = Header.read(reader.row)

  var ascents = List<Checked>(), problems = List<Problem>(), bad_rows = 0
  while advance(edit reader) {
    if reader.row.all(cell => unicode.trim(cell).is_empty()) { continue }
    ascents.push(header.ascent_in(reader.row).checked(now) catch e {
      bad_rows += 1
      if problems.size < max_problems { problems.push(problem_in(reader.row_number, e)) }
      continue
    })
  }

  if bad_rows == 0 { return :good(ascents) }
  :bad(BadRows { error: "the sheet has bad rows, so nothing was added", bad_rows, problems })
}

// No column has a comma or a semicolon in its name, so the first one is the separator.
fn separator_of(text: Str) -> csv.Separator {
  if text.find_in(separators) is some(at) and text[at] == ';' { ';' } else { ',' }
}

const separators = ascii_set(",;")

fn advance(edit reader: csv.Reader) -> Bool {
  reader.next() catch e { fail e.error() }
}

fn problem_in(row: Int, refusal: error.Error) -> Problem {
  field = error.field_of(refusal)
  Problem {
    row,
    error: refusal.public_message(),
    field: if field.is_empty() { none } else { field },
  }
}
