// The players' names. They're saved apart from the match, so giving one never touches the game.
import storage
import ./rules/cloth { Family }
import ./rules/names { Names }
import ./tabs { Follower }

const save_key = "names"

live saved = storage.slot(save_key, Names {})
var follower = Follower(save_key, @saved.value)

// Country's is kept here even while the computer plays for it.
pub var given = @saved.value

// The family whose player is being asked for a name.
pub var asked: Family? = none

pub fn ask(family: Family) { @asked = family }
pub fn stop_asking() { @asked = none }

pub fn give(family: Family, typed: Str) {
  catch_up()
  @given.give(family, typed)
  @follower = @follower.save(@saved, @given)
}

// Takes any names that another tab has saved.
pub fn catch_up() {
  if @follower.catch_up(names => some(names)) is some(latest) { @given = latest }
}

task follow_other_tabs { await tabs.keep_looking(() => catch_up()) }
