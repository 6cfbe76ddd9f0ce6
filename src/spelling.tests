import random { Rng }

test "case, spacing and the kind of apostrophe don't make another route" {
  key = route_key(:roped, "Céüse", "L'Ami de Tout le Monde")
  expect route_key(:roped, " CÉÜSE", "l’ami  de\u{a0}tout le monde ") == key
  expect route_key(:roped, "Buoux", "L'Ami de Tout le Monde") != key
  expect route_key(:boulder, "Céüse", "L'Ami de Tout le Monde") != key
  expect route_key(:roped, "Big Wall", "Left") != route_key(:roped, "Big", "Wall Left")
}

// What keyboards, phones and word processors put for an apostrophe, and for a double quote.
const apostrophes: [Str] = ["'", "’", "‘", "‚", "‛", "ʼ", "ʻ", "´", "`", "′", "＇", "‹", "›"]
const double_quotes: [Str] = ["\"", "”", "“", "„", "\u{201f}", "\u{2033}", "\u{ff02}", "«", "»"]

test "two names are of one route just if their marks are of one kind, wherever they are" {
  (one, other) = (each(apostrophes + double_quotes), each(apostrophes + double_quotes))
  is_one_kind = apostrophes.has(one) == apostrophes.has(other)
  for pattern in ["_Tis", "L_Ami", "Rockin_", "Rock _n_ Roll", "_"] {
    (name, retyped) = (pattern.replace("_", one), pattern.replace("_", other))
    expect (route_key(:roped, "A", name) == route_key(:roped, "A", retyped)) == is_one_kind
    expect (route_key(:roped, name, "A") == route_key(:roped, retyped, "A")) == is_one_kind
  }
}

// Each row has ways to type one character, and no two rows are the same character.
const characters: [[Str]] = [
  ["e", "E", "é", "È", "e\u{301}", "ệ", "E\u{302}\u{323}", "e\u{1dc4}"],
  ["a", "å", "\u{212b}", "A\u{30a}", "ą"],
  ["c", "ç", "Č"],
  ["n", "ñ", "n\u{308}"],
  ["s", "š", "Ș"],
  ["u", "ü", "Ǖ", "ư"],
  ["i", "İ", "ï", "ı", "I", "I\u{307}", "ı\u{301}"],
  ["o", "ö", "ő"],
  ["ø", "Ø", "ǿ"],
  ["l", "ľ"],
  ["ł", "Ł"],
  ["d", "ď"],
  ["đ"],
  ["и", "И"],
  ["й", "Й", "и\u{306}"],
  ["α", "Α", "ά", "Ά", "α\u{301}", "ἄ", "ᾶ"],
  ["ι", "Ι", "ί", "Ϊ", "ΐ"],
  ["\u{456}"],  // the Cyrillic i
  ["\u{457}", "\u{456}\u{308}"],
  ["か"],
  ["が", "か\u{3099}"],
  ["क"],
  ["कु"],
  ["한", "\u{1112}\u{1161}\u{11ab}"],
  ["="],
  ["≠", "=\u{338}"],
  ["ー"],
  ["-", "\u{2010}", "\u{2011}", "\u{2013}", "\u{2014}", "\u{2043}", "\u{2212}", "\u{ff0d}"],
  [" ", "  ", "\u{a0}", " \t"],
]

const invisibles: [Char] = [
  '\u{200b}', '\u{ad}', '\u{200e}', '\u{202e}', '\u{2066}', '\u{200d}', '\u{feff}', '\u{fe0f}',
  '\u{34f}', '\u{3164}', '\u{e0041}', '\u{8}', '\u{7f}', '\u{9d}',
]

// An invisible character may go anywhere, even between a letter and its mark.
fn typed_any_way(edit rng: Rng, spellings: [Str]) -> Text {
  var typed = ""
  for char in "{spellings[rng.below(spellings.size)]}".chars {
    if rng.below(4) == 0 { typed.push_char(invisibles[rng.below(invisibles.size)]) }
    typed.push_char(char)
  }

  typed
}

test "two names are of one route just if they have the same characters, however typed" (seed: u32) {
  var rng = random.new(seed)
  for at, one in characters {
    for other_at, other in characters {
      around = characters[rng.below(characters.size)]
      names = [one, other].map(middle => {
        [["x"], around, middle, ["x"]].map(row => typed_any_way(edit rng, row)).join("")
      })

      expect (folded(names[0]) == folded(names[1])) == (at == other_at)
    }
  }
}

fn chars_with(property: Str) -> List<Char> {
  ranges = unicode.property_ranges(property) else panic("Unicode has that property")
  var chars = List<Char>()
  for range in ranges.chunks(2) {
    for code in range[0]..=range[1] {
      chars.push(Char.of(u32(code)) else panic("it's a character"))
    }
  }

  chars
}

test "each of Unicode's dashes is a hyphen, and each of its invisible characters is nothing" {
  for dash in chars_with("Dash") { expect folded("a{dash}b") == "a-b" }
  for char in chars_with("Default_Ignorable_Code_Point") {
    expect folded("{char} a{char}b {char} c {char}") == "ab c"
  }
}

test "a name in capitals is the same name, in every script" {
  for letter in chars_with("Cased") {
    expect folded(unicode.upper("a{letter}b")) == folded("a{letter}b")
  }
}

test "an accent makes no difference on a Greek letter, but does on a Greek sign or a Cyrillic letter" {
  accent = each("\u{300}", "\u{301}", "\u{308}", "\u{313}", "\u{314}\u{342}")
  for char in chars_with("Greek") {
    expect (folded("{char}{accent}") == folded("{char}")) == unicode.is_letter(char)
  }

  for char in chars_with("Cyrillic") { expect folded("{char}{accent}") != folded("{char}") }
}

test "a space counts beside any visible character but a quote, a dash or one of the listed signs" {
  // Unicode makes three Greek signs the same characters as ; ` and ´.
  signs = ".,:;!?()/\u{37e}\u{1fef}\u{1ffd}{(apostrophes + double_quotes).join("")}"
  hyphen_bullet = '\u{2043}'
  punctuation = Set.of(signs.char_list() + chars_with("Dash") + [hyphen_bullet])
  unseen = Set.of(["White_Space", "Cc", "Default_Ignorable_Code_Point"].flat_map(chars_with))

  // This one is an apostrophe and a letter, so its two sides differ.
  expect folded("1 ŉ 2") == "1'n 2"

  for code in 1..0x20000 {
    char = Char.of(u32(code)) else continue
    if unseen.has(char) or char == 'ŉ' { continue }
    tight = folded("1{char}2")
    for spaced in ["1 {char}2", "1{char}\u{a0}2", "1\u{202f}\u{200b}{char}\u{ad} \t2"] {
      if punctuation.has(char) {
        expect folded(spaced) == tight
      } else {
        expect folded(spaced) != tight
      }
    }
  }
}

// ## What's already saved
// If one of these fails, even after an upgrade of Stet, the saved ascents need a migration. The
// hashes were worked out by another program.

test folded {
  " La\t Rambla\u{3000}"      => "la rambla"
  "CÉÜSE"                     => "ceuse"
  "Ce\u{301}u\u{308}se"       => "ceuse"
  "Saint\u{2013}Lé\u{ad}ger"  => "saint-leger"
  "Flø Маи\u{306}"            => "flø май"
  "L’Ami"                     => "l'ami"
  "Große Wand"                => "grosse wand"
  "Sarkıt Κάλυμνος"           => "sarkit καλυμνοσ"
  "ΟΔΟΣ οδος"                 => "οδοσ οδοσ"
  "The Nose, pitch 2 (left)!" => "the nose,pitch 2(left)!"
  "La « Rose » ?"             => `la"rose"?`
  "小川山 Ａ１"               => "小川山 ａ１"
}

test "each Latin, Greek and Cyrillic letter and each common sign folds as it was saved" {
  var name = ""
  for code in 1..0x2070 {
    if code < 0x530 or code >= 0x1e00 {
      name.add("a{Char.of(u32(code)) else panic("it's below the surrogates")}b")
    }
  }

  expect codec.hex(sha256.sha256(folded(name)))
    == "d3bc1c08fb8c362c36efef85cdf58ad07cf996247ec66256814c78694ae6327a"
}

test "a route has the key that its ascents were saved with" {
  expect route_key(:roped, "Siurana", "La Rambla")
    == "236cc152ba5890969f124341827751af3f4c3bace63c52671fecb2f5708617eb"
  expect route_key(:boulder, "Siurana", "La Rambla")
    == "cbd712a36077e6dde85d341050a1532f3cc41e022ba8bf89865f05ac8805df94"
  expect route_key(:roped, "Céüse", "L’Ami de Tout le Monde")
    == "1edfa6e1de8af54839556dc6dc6e87ab8f350d96d16273acc1b2b80b6acae802"

  // The key hashes JSON, so it also depends on which characters that escapes.
  expect route_key(:roped, "小川山", `ΟΔΟΣ "A\B" <1/2> & 🧗`)
    == "5955a53c4167fcf1204e8dd6e4d449d93857f1e521b0332ca6103b841e303fe5"
}
