// What the players are called.
import json { Json }
import unicode
import ./cloth { Family }
import ./computer { Relative }

pub const longest_name = 16

pub data Names is Json { town: Text? = none, country: Text? = none }

pub data TooLong { characters: Int }

pub fn Names.for_family(self, family: Family) -> Text? {
  if family == :town { @town } else { @country }
}

// What can't be seen at the end of a name. An emoji's joiners, selectors and tags aren't here.
fn is_blank(c: Char) -> Bool {
  is_zero_width = c is '\u{200b}' | '\u{2060}' | '\u{feff}'
  is_direction_mark =
    c is '\u{61c}' | '\u{200e}' | '\u{200f}' | '\u{202a}'..='\u{202e}' | '\u{2066}'..='\u{2069}'
  c.is_space() or is_zero_width or is_direction_mark
}

fn trim(typed: Str) -> Str { unicode.trim_where(typed, is_blank) }

// A blank name removes the one that's there. Characters are counted as a person sees them.
pub fn Names.give(edit self, family: Family, typed: Str) {
  spec trimmed = trim(typed)
  claim fails == (unicode.grapheme_count(trimmed) > 16)
  claim if fails { self == old self }
  claim if succeeds and trimmed.is_empty() { @for_family(family) is none }
  claim if succeeds and not trimmed.is_empty() {
    @for_family(family) is some(kept) and kept == trimmed
  }

  // Nobody changes the other player's name.
  claim if family == :town { @country == old @country } else { @town == old @town }

  name = trim(typed)
  characters = unicode.grapheme_count(name)
  if characters > longest_name { fail TooLong { characters } }
  given: Text? = if name.is_empty() { none } else { name }
  if family == :town { @town = given } else { @country = given }
}

// Who is at the table. The computer's relative takes the place of Country's player.
pub fn Names.seated_with(self, opponent: Relative?) -> Names {
  claim result.town == @town
  claim if opponent is some(guest) {
    result.country is some(name) and name == guest.label
  } else {
    result == self
  }

  relative = opponent else return self
  Names { town: @town, country: relative.label }
}
