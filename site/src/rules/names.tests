fn after_typing(typed: Str) -> Text? {
  var names = Names { town: "Old" }
  names.give(:town, typed)
  names.town
}

test "spaces of any kind are dropped from the ends, and kept inside" {
  expect after_typing("  Ann ") == "Ann" and after_typing("\u{a0}Ann\u{3000}\t") == "Ann"
  expect after_typing(" Mary  Ann ") == "Mary  Ann"
  expect after_typing(each("", "   ", "\u{a0}")) is none
}

test "a name may have sixteen characters, however many bytes they take" {
  character = each("W", "ë", "e\u{308}", "祖", "🇳🇴", "👩\u{200d}👩\u{200d}👧")
  expect after_typing("  {character.repeat(16)}  ") == character.repeat(16)
  expect after_typing(character.repeat(17)) fails TooLong { characters: 17 }
}

test "both players may have the same name, and a refused one changes nothing" {
  var names = Names {}
  for family in Family.all { names.give(family, "Ann") }
  expect names.give(:country, "Grandma Winifreda") fails TooLong { characters: 17 }
  expect names == Names { town: "Ann", country: "Ann" }
}

test "a relative takes Country's place, even with a name that's too long for a player" {
  names = Names { town: "Ann", country: "Bob" }
  expect names.seated_with(none) == names
  expect names.seated_with(Relative.agatha) == Names { town: "Ann", country: "Great-Aunt Agatha" }
}

test "characters that can't be seen are dropped from the ends, and aren't counted" {
  expect after_typing(each("\u{200b}", "\u{200b} \u{2060}")) is none
  expect after_typing("\u{202d}Grandma Winifred\u{202c}") == "Grandma Winifred"
  expect after_typing("\u{202d}Grandma Winifreda\u{202c}") fails TooLong { characters: 17 }
}

test "an emoji at either end stays whole" {
  england = "\u{1f3f4}\u{e0067}\u{e0062}\u{e0065}\u{e006e}\u{e0067}\u{e007f}"
  name = each("Bob\u{2764}\u{fe0f}", "\u{1f468}\u{200d}\u{1f469}\u{200d}\u{1f467}", england)
  expect after_typing(name) == name
}

// Spaces, the zero-width spaces, the word joiner, and whatever Unicode lists as a direction mark.
fn unseen_characters() -> List<Text> {
  var codes: List<Int> = [0x200b, 0xfeff, 0x2060]
  for property in ["White_Space", "Bidi_Control"] {
    ranges = unicode.property_ranges(property) else panic("Unicode has {property}")
    for range in ranges.chunks(2) {
      for code in range[0]..=range[1] { codes.push(code) }
    }
  }

  codes.map(code => "{Char(code)}")
}

fn mixture(picks: [u8]) -> Text {
  unseen = unseen_characters()
  picks.map(pick => unseen[Int(pick) % unseen.size]).join("")
}

test "any mixture of unseen characters is dropped from the ends, and kept inside" (
  before: List<u8>,
  inside: List<u8>,
  after: List<u8>,
) {
  (start, middle, end) = (mixture(before), mixture(inside), mixture(after))
  expect after_typing(start + end) is none
  expect after_typing("{start}Grandma Winifred{end}") == "Grandma Winifred"
  name = "A{middle}z"
  if unicode.grapheme_count(name) <= 16 {
    expect after_typing(start + name + end) == name
  } else {
    expect after_typing(start + name + end) fails TooLong { .. }
  }
}

test "each unseen character is dropped, and no other in all of Unicode" {
  var dropped = List<Text>()
  for code in 0..=0x10ffff {
    character = "{Char.of(code) else continue}"
    if after_typing(character) != character { dropped.push(character) }
  }

  expect dropped == unseen_characters().sorted()
}
