const today = Moment.from_seconds(1_800_000_000)  // 2027-01-15
const names = "date,crag,route,discipline,outdoors,system,grade,style,falls,rests"

fn row(route: Str, grade: Str = "7a", date: Str = "2026-06-01", discipline: Str = "sport") -> Text {
  "{date},Siurana,{route},{discipline},true,french,{grade},redpoint,0,0"
}

fn routes_in(sheet: Str) -> List<Text> {
  :good(ascents) = read(sheet, today) else panic("the sheet has bad rows")
  ascents.map(ascent => ascent.route)
}

// Returns the number of bad rows, and each problem's row and field.
fn problems_in(sheet: Str) -> (Int, List<Text>) {
  :bad(found) = read(sheet, today) else return (0, [])
  (found.bad_rows, found.problems.map(problem => "{problem.row} {problem.field else "-"}"))
}

test "a sheet may have either separator and line ending, a byte-order mark, and empty rows" {
  (separator, ending, mark) = (each(",", ";"), each("\n", "\r\n"), each("", "\u{feff}"))
  lines: List<Text> = [
    names.replace("date", ` "date" `),
    row(` "A<comma> b; ""c""" `),
    "",
    " \u{a0}",
    ",,,,,,,,,",
    `"",, ,`,
    ",".repeat(30),
    row("\"B\r\nC\rD\""),
  ]
  sheet = mark + lines.join(ending).replace(",", separator).replace("<comma>", ",")
  expect routes_in(sheet + each("", ending)) == [`A, b; "c"`, "B\r\nC\rD"]
}

test "only the header says which separator a sheet has" {
  expect routes_in("{names}\n{row("a;b;c;d;e;f;g;h;i;j;k")}") == ["a;b;c;d;e;f;g;h;i;j;k"]
  expect problems_in("{names.replace(",", ";")}\n{row("A")}") == (1, ["2 -"])
  expect routes_in(names).is_empty()
}

test "a sheet that can't be read is refused as a whole" {
  for sheet in [
    "",
    "\u{feff}",
    "\n{names}",
    "\"\"\n{names}",
    row("A"),
    names.replace(",", "\t"),
    "{names}\r{row("A")}",
    "{names}\n{row("A", "7z")}\n{row(`"A`)}",
    "{names}\n{row(`"A"B`)}",
    "{names}\n{row(`A"B`)}",
  ] {
    expect read(sheet, today) fails error.Error { status: 400, .. }
  }
}

test "bad rows are numbered as in a spreadsheet" {
  lines: List<Text> = [
    names,
    row("\"A\nB\""),
    row("A", grade: "7z"),
    "",
    row("A", date: "03/04/2026"),
    row("A", discipline: "boulder"),
    row("A").trim_suffix(",0"),
    ",,,",
    "{row("A")},",
    row("A", date: "2027-01-17"),
    row("A", date: "0000-01-01"),
  ]
  expect problems_in(lines.join(each("\n", "\r\n")))
    == (7, ["3 grade", "5 date", "6 system", "7 -", "9 -", "10 date", "11 date"])
}

test "every bad row is counted, and the first hundred are listed" {
  count = each(1, 100, 101, 150)
  sheet = "{names}\n{"{row("A", grade: "7z")}\n".repeat(count)}"
  expect problems_in(sheet) == (count, List.filled_by(min(count, 100), at => "{at + 2} grade"))
}

test "whatever is under a header, it's read or gets a 400" (cells: List<Text>) {
  _ = read("{names}\n{cells.join(",")}", today) catch e {
    expect e.status == 400
    return
  }
}
