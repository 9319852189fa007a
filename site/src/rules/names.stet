// What the players are called.
import json { Json }
import unicode
import ./cloth { Family }
import ./computer { Relative }

pub const longest_name = 16

pub data Names is Json { town: Text? = none, country: Text? = none }

pub data TooLong { characters: Int }

pub fn Names.for_family(self, family: Family) -> Text? {
  if family == :town { @town } else { @country }
}

// A blank name removes the one that's there. Characters are counted as a person sees them.
pub fn Names.give(edit self, family: Family, typed: Str) {
  name = unicode.trim(typed)
  characters = unicode.grapheme_count(name)
  if characters > longest_name { fail TooLong { characters } }
  given: Text? = if name.is_empty() { none } else { name }
  if family == :town { @town = given } else { @country = given }
}

// Who is at the table. The computer's relative takes the place of Country's player.
pub fn Names.seated_with(self, opponent: Relative?) -> Names {
  relative = opponent else return self
  Names { town: @town, country: relative.label }
}
