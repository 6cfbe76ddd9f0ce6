// The words that describe a climb.
import codec
import json { Json }
import sha256
import sql { Row }
import unicode
import ./grades { Family }

pub table Discipline | family: Family {
  sport              | :roped
  trad               | :roped
  boulder            | :boulder
}

pub Discipline is Json, Row

// An attempt didn't reach the top.
pub type Style = onsight | flash | redpoint | top_rope | attempt
pub Style is Json, Row

// Returns what all ascents of one route have in common, however its names were typed. It's a hash
// so that a whole log of them is small.
//
// Each ascent is saved with this key and with its `folded` names. So a change to either function
// needs a migration that rewrites them, or a saved ascent and a new one would be of two routes.
pub fn route_key(family: Family, crag: Str, route: Str) -> Text {
  names: List<Text> = [family.name, folded(crag), folded(route)]
  codec.hex(sha256.sha256(json.encode(names)))
}

// Returns the form in which names of crags and routes are compared.
pub fn folded(name: Str) -> Text {
  var spaced = ""
  for char in name.chars {
    spaced.push_char(if char.is_space() { ' ' } else { char })
  }

  // This comes last, so that a migration can do the same to the saved names.
  var plain = ""
  for char in unicode.name_key(spaced.words().list().join(" ")).chars {
    plain.push_char(straightened(char))
  }

  plain
}

// Phones and word processors type curly quotes, and some keyboards have only an accent.
fn straightened(char: Char) -> Char {
  match char {
    '‘' | '’' | '‚' | '‛' | 'ʼ' | 'ʻ' | '´' | '`' | '′' | '＇' => '\''
    '“' | '”' | '„' | '\u{201f}' | '\u{2033}' | '\u{ff02}' => '"'
    else => char
  }
}
