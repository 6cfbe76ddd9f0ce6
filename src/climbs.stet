// The words that describe a climb.
import codec
import json { Json }
import sha256
import sql { Row }
import unicode
import ./grades { Family }

pub table Discipline | family: Family {
  sport              | :roped
  trad               | :roped
  boulder            | :boulder
}

pub Discipline is Json, Row

// An attempt didn't reach the top.
pub type Style = onsight | flash | redpoint | top_rope | attempt
pub Style is Json, Row

// Returns what all ascents of one route have in common, however its names were typed. It's a hash
// so that a whole log of them is small.
pub fn route_key(family: Family, crag: Str, route: Str) -> Text {
  names: List<Text> = [family.name, folded(crag), folded(route)]
  codec.hex(sha256.sha256(json.encode(names)))
}

// Returns the form in which names of crags and routes are compared.
pub fn folded(name: Str) -> Text {
  var spaced = ""
  for char in name.chars {
    // Phones type a curly apostrophe, where keyboards type a straight one.
    spaced.push_char(if char.is_space() { ' ' } else if char == '’' { '\'' } else { char })
  }

  unicode.name_key(spaced.words().list().join(" "))
}

test "case, spacing and the kind of apostrophe don't make another route" {
  key = route_key(:roped, "Céüse", "L'Ami de Tout le Monde")
  expect route_key(:roped, " CÉÜSE", "l’ami  de\u{a0}tout le monde ") == key
  expect route_key(:roped, "Buoux", "L'Ami de Tout le Monde") != key
  expect route_key(:boulder, "Céüse", "L'Ami de Tout le Monde") != key
  expect route_key(:roped, "Big Wall", "Left") != route_key(:roped, "Big", "Wall Left")
}
