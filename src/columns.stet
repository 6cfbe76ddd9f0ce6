// How an ascent is written in a row of a sheet, and read from one.
import error
import json
import time { Date }
import unicode
import ./ascents { Ascent, Name, NewAscent, Tally }
import ./cell_marks
import ./climbs { Discipline, Style }
import ./grades { System }

pub type Column =
  | date
  | crag
  | route
  | discipline
  | outdoors
  | system
  | grade
  | style
  | falls
  | rests

pub fn cells_of(ascent: Ascent) -> List<Text> {
  Column.all.map(column => match column {
    :date => "{ascent.date}"
    :crag => cell_marks.marked(ascent.crag)
    :route => cell_marks.marked(ascent.route)
    :discipline => "{ascent.discipline.name}"
    :outdoors => "{ascent.outdoors}"
    :system => "{ascent.system.name}"
    :grade => "{ascent.grade}"
    :style => "{ascent.style.name}"
    :falls => "{ascent.falls}"
    :rests => "{ascent.rests}"
  })
}

// A sheet's columns, in its own order.
pub type Header { columns: List<Column> }

pub fn Header.read(cells: [Text]) -> Header {
  var columns = List<Column>()
  for cell in cells {
    name = unicode.trim(cell)
    if name.is_empty() {
      fail error.bad_request("column {columns.size + 1} has no name")
    }

    column = Column.from_name(name.lower_ascii()) else fail refusal(name, "isn't a known column")
    if columns.has(column) { fail refusal(column.name, "names more than one column") }
    columns.push(column)
  }

  for column in Column.all {
    if column is not :falls | :rests and not columns.has(column) {
      fail refusal(column.name, "is needed as a column")
    }
  }

  Header { columns }
}

fn refusal(field: Str, take reason: error.Sentence) -> error.Error {
  error.with_field(error.bad_request(reason), field)
}

// Fails with a 400, which has a field if one cell is at fault.
pub fn Header.ascent_in(self, row: [Text]) -> NewAscent {
  if row.size != @columns.size {
    fail error.bad_request("a row must have {@columns.size} cells, and this has {row.size}")
  }

  NewAscent {
    date: @read_cell(row, :date, cell => Date.parse(cell), "must be a date, such as 2026-03-04"),
    crag: @read_cell(row, :crag, name_in, "must have 1 to 100 characters, and no NUL"),
    route: @read_cell(row, :route, name_in, "must have 1 to 100 characters, and no NUL"),
    discipline: @read_cell(row, :discipline, discipline_in, "must be sport, trad or boulder"),
    outdoors: @read_cell(row, :outdoors, answer_in, "must be true, false, yes or no"),
    system: @read_cell(row, :system, system_in, "isn't a known grading system"),
    grade: @cell(row, :grade),
    style: @read_cell(
      row,
      :style,
      style_in,
      "must be onsight, flash, redpoint, top rope or attempt",
    ),
    falls: @read_cell(row, :falls, tally_in, "must be 0 to 10000"),
    rests: @read_cell(row, :rests, tally_in, "must be 0 to 10000"),
  }
}

// A column that's left out is empty.
fn Header.cell(self, row: [Text], column: Column) -> Str {
  unicode.trim(row[@columns.find(column) else return ""])
}

fn Header.read_cell<T: Owned>(
  self,
  row: [Text],
  column: Column,
  parse: fn(Str) -> T?,
  rule: Literal,
) -> T {
  error.check_field(column.name, parse(@cell(row, column)), rule)
}

// The database would refuse a NUL too, but without saying which row has it.
fn name_in(cell: Str) -> Name? {
  if cell.has(0) { none } else { Name.of(cell_marks.unmarked(cell)) }
}

fn discipline_in(cell: Str) -> Discipline? { Discipline.from_name(cell.lower_ascii()) }
fn system_in(cell: Str) -> System? { System.from_name(cell.lower_ascii()) }
fn style_in(cell: Str) -> Style? { Style.from_name(cell.lower_ascii().replace(" ", "_")) }

fn answer_in(cell: Str) -> Bool? {
  match cell.lower_ascii() {
    "true" | "yes" => true
    "false" | "no" => false
    else => none
  }
}

// A number is written as it would be for `POST /ascents`.
fn tally_in(cell: Str) -> Tally? {
  if cell.is_empty() { 0 } else { json.try_decode<Tally>(cell) }
}
