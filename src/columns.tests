const all_names = "date,crag,route,discipline,outdoors,system,grade,style,falls,rests"
const good_row = "2026-06-01,Siurana,A,sport,true,french,7a,redpoint,0,0"

fn split(row: Str) -> List<Text> { row.split(',').map(cell => "{cell}") }

fn header_refusal(names: Str) -> Text {
  _ = Header.read(split(names)) catch e { return e.public_message() }
  ""
}

test "a header that has a missing, repeated or unknown column is refused by its name" {
  for column in Column.all {
    others = split(all_names).filter(name => name != column.name).join(",")
    is_optional = column is :falls | :rests
    expect header_refusal(others)
      == if is_optional { "" } else { "{column.name}: is needed as a column" }
    expect header_refusal("{all_names}, {column.name.upper_ascii()}")
      == "{column.name}: names more than one column"
  }

  expect header_refusal(all_names.replace("falls", " Fall")) == "Fall: isn't a known column"
  expect header_refusal("{all_names},") == "column 11 has no name"
}

fn with_cell(column: Column, cell: Str) -> NewAscent {
  var row = split(good_row)
  row[Int(column)] = cell
  Header.read(split(all_names)).ascent_in(row)
}

test "columns may be in any order, and spaces and case make no difference but to a name" {
  header = Header.read(split("Route, CRAG ,date,grade,system,style,discipline,outdoors,rests"))
  row = split(" Pink  one\u{a0},\tThe Depot, 2026-03-01 ,6B ,French,Top Rope, SPORT,No, 2 ")
  expect header.ascent_in(row) == NewAscent {
    crag: "The Depot",
    route: "Pink  one",
    discipline: :sport,
    outdoors: false,
    system: :french,
    grade: "6B",
    style: :top_rope,
    falls: 0,
    rests: 2,
    date: Date { year: 2026, month: 3, day: 1 },
  }
}

test "a cell may be at the edge of its rule" {
  for (cell, outdoors) in [("TRUE", true), ("Yes", true), ("False", false), ("no", false)] {
    expect with_cell(:outdoors, cell).outdoors == outdoors
  }

  for (cell, falls) in [("", 0), (" ", 0), ("2.0", 2), ("10000", 10_000)] {
    expect with_cell(:falls, cell).falls == falls
  }

  // Neither a mark nor the spaces around a name count toward its length.
  expect with_cell(:route, " '{"=".repeat(100)} ").route == "=".repeat(100)
  expect with_cell(:crag, "'@{"é".repeat(99)}").crag == "@{"é".repeat(99)}"
}

const bad_cells: [(Column, [Str])] = [
  (:date, ["", "03/04/2026", "2026-3-4", "20260304", "2026-02-30", "2026-03-04 10:00"]),
  (:crag, ["", "\u{200b}", "a\u{0}"]),
  (:route, [" ", "\u{0}"]),
  (:discipline, ["", "ice"]),
  (:outdoors, ["", "1", "y"]),
  (:system, ["", "uk"]),
  (:style, ["", "aid", "toprope"]),
  (:falls, ["-1", "10001", "1.5", "two", "null", "99999999999999999999"]),
  (:rests, ["-1", `"1"`]),
]

fn field_refused(column: Column, cell: Str) -> Text {
  _ = with_cell(column, cell) catch e { return error.field_of(e) }
  ""
}

test "a cell that breaks its rule is refused by its column's name" {
  for (column, cells) in bad_cells {
    for cell in cells { expect field_refused(column, cell) == column.name }
  }

  expect field_refused(:route, "é".repeat(101)) == "route"
}
