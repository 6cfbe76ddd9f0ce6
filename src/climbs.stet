// The words that describe a climb.
import codec
import json { Json }
import sha256
import sql { Row }
import unicode
import ./grades { Family }

pub table Discipline | family: Family {
  sport              | :roped
  trad               | :roped
  boulder            | :boulder
}

pub Discipline is Json, Row

// An attempt didn't reach the top.
pub type Style = onsight | flash | redpoint | top_rope | attempt
pub Style is Json, Row

// Returns what all ascents of one route have in common, however its names were typed. It's a hash
// so that a whole log of them is small.
//
// Each ascent is saved with this key and with its `folded` names. So a change to either function
// needs a migration that rewrites them, or a saved ascent and a new one would be of two routes.
pub fn route_key(family: Family, crag: Str, route: Str) -> Text {
  names: List<Text> = [family.name, folded(crag), folded(route)]
  codec.hex(sha256.sha256(json.encode(names)))
}

// Returns the form in which names of crags and routes are compared.
pub fn folded(name: Str) -> Text {
  var spaced = ""
  for char in name.chars {
    // Phones type a curly apostrophe, where keyboards type a straight one.
    spaced.push_char(if char.is_space() { ' ' } else if char == '’' { '\'' } else { char })
  }

  unicode.name_key(spaced.words().list().join(" "))
}
