// What the players are called.
import json { Json }
import unicode
import ./cloth { Family }
import ./computer { Relative }

pub const longest_name = 16

pub data Names is Json { town: Text? = none, country: Text? = none }

pub data TooLong { characters: Int }

pub fn Names.for_family(self, family: Family) -> Text? {
  if family == :town { @town } else { @country }
}

// A blank name removes the one that's there. Characters are counted as a person sees them.
pub fn Names.give(edit self, family: Family, typed: Str) {
  spec trimmed = unicode.trim(typed)
  claim fails == (unicode.grapheme_count(trimmed) > 16)
  claim if fails { self == old self }
  claim if succeeds and trimmed.is_empty() { @for_family(family) is none }
  claim if succeeds and not trimmed.is_empty() {
    @for_family(family) is some(kept) and kept == trimmed
  }

  // Nobody changes the other player's name.
  claim if family == :town { @country == old @country } else { @town == old @town }

  name = unicode.trim(typed)
  characters = unicode.grapheme_count(name)
  if characters > longest_name { fail TooLong { characters } }
  given: Text? = if name.is_empty() { none } else { name }
  if family == :town { @town = given } else { @country = given }
}

// Who is at the table. The computer's relative takes the place of Country's player.
pub fn Names.seated_with(self, opponent: Relative?) -> Names {
  claim result.town == @town
  claim if opponent is some(guest) {
    result.country is some(name) and name == guest.label
  } else {
    result == self
  }

  relative = opponent else return self
  Names { town: @town, country: relative.label }
}
