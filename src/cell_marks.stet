// The mark that stops a spreadsheet from running a name as a formula.
//
// csv has marks of its own, but takes the apostrophe in a name such as "'96 Special" for one of
// them. That would import it as another route than the one that was logged.

// Puts a ' before each sign that could start a formula.
pub fn marked(cell: Str) -> Text {
  var text = "", is_at_start = true
  for char in cell.chars {
    if is_at_start and is_sign(char) { text.push('\'') }
    text.push_char(char)
    is_at_start = is_start_after(char, is_at_start)
  }

  text
}

// Undoes `marked`, and leaves any other ' alone.
pub fn unmarked(cell: Str) -> Text {
  var text = "", is_at_start = true
  for char in cell.chars {
    if is_at_start and is_sign(char) and text.ends_with("'") { _ = text.pop() }
    text.push_char(char)
    is_at_start = is_start_after(char, is_at_start)
  }

  text
}

fn is_sign(char: Char) -> Bool { char is '=' | '+' | '-' | '@' | '＝' | '＋' | '－' | '＠' }

// A spreadsheet that's set to another separator starts a cell in the middle of ours, and may skip
// its quotes. A sign that already has a ' gets another, so that the first isn't taken for a mark.
fn is_start_after(char: Char, was_at_start: Bool) -> Bool {
  char is ',' | ';' | '\t' | '\r' | '\n' or (was_at_start and char is '"' | '\'')
}
