import csv

test "a sign is marked wherever a cell could start, and nothing else is" {
  expect marked("=1+1") == "'=1+1" and marked("'=1+1") == "''=1+1"
  expect marked("-Minus") == "'-Minus" and marked("@home") == "'@home" and marked("+a") == "'+a"
  expect marked(`Say "hi", then;=go`) == `Say "hi", then;'=go`
  expect marked("a\n\"＝b") == "a\n\"'＝b"
  for name in ["'Tis", "'96 Special", "'007", "007", "6a+", "VII-", "a - b", "2026-06-01"] {
    expect marked(name) == name
  }
}

const odd_characters: [Str] = ["a", "'", `"`, "=", "-", "＠", ",", ";", "\n", "\t", " "]

fn texts_up_to(length: Int) -> List<Text> {
  if length == 0 { return [""] }
  var texts: List<Text> = [""]
  for start in texts_up_to(length - 1) {
    for char in odd_characters { texts.push("{start}{char}") }
  }

  texts
}

// Splits the text as carelessly as any spreadsheet might.
fn has_formula(sheet: Str) -> Bool {
  sheet.replace(`"`, "")
    .split_in(ascii_set(",;\t\r\n"))
    .any(cell => { ["=", "-", "＠"].any(sign => cell.starts_with(sign)) })
}

test "no short text starts a formula once it's marked, whatever separator it's read with" {
  expect has_formula(`a,"b;""=1"`)
  for text in texts_up_to(4) {
    var row = ""
    csv.add_exact_row(edit row, [marked(text), marked(text)], ',')
    expect not has_formula(row)
  }
}

test "every short text is itself again once its marks are off" {
  for text in texts_up_to(5) { expect unmarked(marked(text)) == text }
}

test "any text is itself again once its marks are off" (text: Text) {
  expect unmarked(marked(text)) == text
}

test "a name that has no mark is kept as it was typed" {
  for name in ["'Tis", "'96 Special", "''69", "'007", "=1+1", "Rock 'n'-roll", "a, '-b"] {
    expect unmarked(name) == name
  }
}
