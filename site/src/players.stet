// The players' names. They're saved apart from the match, so giving one never touches the game.
import json
import storage
import ./rules/cloth { Family }
import ./rules/names { Names }

const save_key = "names"

live saved = storage.slot(save_key, Names {})

// What this tab last read or saved. If the browser can't save, `given` goes on ahead of it.
var last_known = @saved.value

// Country's is kept here even while the computer plays for it.
pub var given = @saved.value

// The family whose player is being asked for a name.
pub var asked: Family? = none

pub fn ask(family: Family) { @asked = family }
pub fn stop_asking() { @asked = none }

pub fn give(family: Family, typed: Str) {
  catch_up()
  @given.give(family, typed)
  @saved.set(@given)
  if not @saved.has_failed { @last_known = @given }
}

// Takes the names that another tab has saved. It reads the storage itself, as play.stet does.
pub fn catch_up() {
  text = Storage.get(:local, save_key) else return
  latest = json.try_decode<Names>(text) else return
  if latest != @last_known { (@given, @last_known) = (latest, latest) }
}

task follow_other_tabs {
  loop {
    catch_up()
    await Window.wait_for(["storage", "visibilitychange"])
  }
}
