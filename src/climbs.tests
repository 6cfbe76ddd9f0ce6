test "case, spacing and the kind of apostrophe don't make another route" {
  key = route_key(:roped, "Céüse", "L'Ami de Tout le Monde")
  expect route_key(:roped, " CÉÜSE", "l’ami  de\u{a0}tout le monde ") == key
  expect route_key(:roped, "Buoux", "L'Ami de Tout le Monde") != key
  expect route_key(:boulder, "Céüse", "L'Ami de Tout le Monde") != key
  expect route_key(:roped, "Big Wall", "Left") != route_key(:roped, "Big", "Wall Left")
}

// What keyboards, phones and word processors put for an apostrophe, and for a double quote.
const apostrophes: [Str] = ["'", "’", "‘", "‚", "‛", "ʼ", "ʻ", "´", "`", "′", "＇"]
const double_quotes: [Str] = ["\"", "”", "“", "„", "\u{201f}", "\u{2033}", "\u{ff02}"]

test "two names are of one route just if their marks are of one kind, wherever they are" {
  (one, other) = (each(apostrophes + double_quotes), each(apostrophes + double_quotes))
  is_one_kind = apostrophes.has(one) == apostrophes.has(other)
  for pattern in ["_Tis", "L_Ami", "Rockin_", "Rock _n_ Roll", "_"] {
    (name, retyped) = (pattern.replace("_", one), pattern.replace("_", other))
    expect (route_key(:roped, "A", name) == route_key(:roped, "A", retyped)) == is_one_kind
    expect (route_key(:roped, name, "A") == route_key(:roped, retyped, "A")) == is_one_kind
  }
}

// ## What's already saved
// If one of these fails, even after an upgrade of Stet, the saved ascents need a migration. The
// hashes were worked out by another program.

test folded {
  " La\t Rambla\u{3000}"      => "la rambla"
  "CÉÜSE"                     => "céüse"
  "Ce\u{301}u\u{308}se"       => "céüse"
  "L’Ami"                     => "l'ami"
  "Große Wand"                => "grosse wand"
  "ΟΔΟΣ οδος"                 => "οδοσ οδοσ"
  "The Nose, pitch 2 (left)!" => "the nose, pitch 2 (left)!"
  "小川山 Ａ１"               => "小川山 ａ１"
}

test "each Latin, Greek and Cyrillic letter and each common sign folds as it was saved" {
  var name = ""
  for code in 1..0x2070 {
    if code < 0x530 or code >= 0x1e00 {
      name.add("a{Char.of(u32(code)) else panic("it's below the surrogates")}b")
    }
  }

  expect codec.hex(sha256.sha256(folded(name)))
    == "7b90f2aa7d4ae423c72bdaac1c4f3e44901bd2429ca9ead49766dd04c8a541d5"
}

test "a route has the key that its ascents were saved with" {
  expect route_key(:roped, "Siurana", "La Rambla")
    == "236cc152ba5890969f124341827751af3f4c3bace63c52671fecb2f5708617eb"
  expect route_key(:boulder, "Siurana", "La Rambla")
    == "cbd712a36077e6dde85d341050a1532f3cc41e022ba8bf89865f05ac8805df94"
  expect route_key(:roped, "Céüse", "L’Ami de Tout le Monde")
    == "fdfa24efa5f76b28ffd5fbbccb410907bf26c290b792f41ac844fc47b79f0005"

  // The key hashes JSON, so it also depends on which characters that escapes.
  expect route_key(:roped, "小川山", `ΟΔΟΣ "A\B" <1/2> & 🧗`)
    == "5fe6277a7b608bd9887034df92c7fa4f53583de5ea13ab5aa7dd34bfbb2c473d"
}
