// The players' names. They're saved apart from the match, so giving one never touches the game.
import storage
import ./rules/cloth { Family }
import ./rules/names { Names }

live saved = storage.slot("names", Names {})

// Country's is kept here even while the computer plays for it.
pub live given = @saved.value

// The family whose player is being asked for a name.
pub var asked: Family? = none

pub fn ask(family: Family) { @asked = family }
pub fn stop_asking() { @asked = none }

pub fn give(family: Family, typed: Str) { @saved.change(it => it.give(family, typed)) }
