// Which spellings of a crag's or a route's name are the same name.
import codec
import json
import sha256
import unicode
import ./grades { Family }

pub const max_name_chars = 100

// Returns what all ascents of one route have in common, however its names were typed. It's a hash
// so that a whole log of them is small.
//
// Each ascent is saved with this key and with its `folded` names. So a change to either function
// needs a migration that rewrites them, or a saved ascent and a new one would be of two routes.
pub fn route_key(family: Family, crag: Str, route: Str) -> Text {
  names: List<Text> = [family.name, folded(crag), folded(route)]
  codec.hex(sha256.sha256(json.encode(names)))
}

// Returns the form in which names of crags and routes are compared.
pub fn folded(name: Str) -> Text {
  // SQL can't fold case as this does. So that comes first, and a migration can do the rest to the
  // saved names.
  var visible = ""
  for char in unicode.name_key(name).chars {
    if not is_invisible(char) { visible.push_char(plainest(char)) }
  }

  without_accents(respaced(visible))
}

const punctuation = ascii_set(`'"-.,:;!?()/`)

// Leaves one space between words, and none beside punctuation.
fn respaced(name: Str) -> Text {
  var joined = "", needs_space = false
  for word in name.words() {
    if needs_space and not punctuation.has(word[0]) { joined.push(' ') }
    joined.add(word)
    needs_space = not punctuation.has(word[word.size - 1])
  }

  joined
}

// A NUL stays, so that a condition which has one is refused.
fn is_invisible(char: Char) -> Bool {
  is_control = unicode.category(char) is :control and not char.is_space() and char != '\u{0}'
  is_control or unicode.is_default_ignorable(char)
}

fn plainest(char: Char) -> Char {
  match char {
    // Phones and word processors type curly quotes, and some keyboards have only an accent.
    '‘' | '’' | '‚' | '‛' | 'ʼ' | 'ʻ' | '´' | '`' | '′' | '＇' | '‹' | '›' => '\''
    '“' | '”' | '„' | '\u{201f}' | '\u{2033}' | '\u{ff02}' | '«' | '»' => '"'

    // Its capital is I, as i's is. The dot on İ goes with the accents.
    'ı' => 'i'

    // Unicode doesn't class the hyphen bullet, the swung dash or the minus signs as dash
    // punctuation.
    '\u{2043}' | '\u{2053}' | '\u{207b}' | '\u{208b}' | '\u{2212}' => '-'
    _ if unicode.category(char) is :dash_punctuation => '-'
    _ if char.is_space() => ' '
    else => char
  }
}

fn without_accents(name: Str) -> Text {
  var bare = "", drops_accents = false
  for char in unicode.nfd(name).chars {
    if drops_accents and is_accent(char) { continue }
    bare.push_char(char)
    drops_accents = is_latin_or_greek_letter(char)
  }

  // Other scripts' letters get their marks back, so a search for и doesn't find й.
  unicode.nfc(bare)
}

fn is_latin_or_greek_letter(char: Char) -> Bool {
  match unicode.script(char) {
    :latin => true
    :greek => unicode.is_letter(char)
    else => false
  }
}

// These are Unicode's blocks of combining marks for letters.
fn is_accent(char: Char) -> Bool {
  Int(char) is 0x300..=0x36f | 0x1ab0..=0x1aff | 0x1dc0..=0x1dff | 0xfe20..=0xfe2f
}
