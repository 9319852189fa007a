// Keeping a saved value the same in every tab.
import json { Json }
import storage

// Follows what other tabs save under a key. `last_known` is what this tab last read or saved. If
// the browser can't save, the tab goes on ahead of that, and isn't pulled back to it.
pub type Follower<T> { key: Text, last_known: T }

pub fn Follower.new<T>(key: Str, take opened_with: T) -> Follower<T> {
  Follower { key, last_known: opened_with }
}

// Saves a value, and returns the follower as it is afterwards.
pub fn Follower.save<T: Json + Copy + Owned>(self, slot: storage.slot<T>, value: T) -> Follower<T> {
  slot.set(value)
  if slot.has_failed { self } else { Follower { ..self, last_known: value } }
}

// Returns what `open` makes of another tab's save, or none if there's nothing new or it can't be
// opened. It reads the storage itself, since a slot can miss a save, and takes no more once one of
// its own has failed.
pub fn Follower.catch_up<T: Json + Equal + Owned, R: Owned>(edit self, open: fn(T) -> R?) -> R? {
  latest = try json.try_decode<T>(try Storage.get(:local, @key))
  if latest == @last_known { return none }
  opened = try open(latest)
  @last_known = latest
  opened
}

// Calls `look` now, and whenever another tab may have saved. A browser may not tell a hidden tab of
// a save, so that includes whenever this one is shown.
pub fn keep_looking(look: fn()) {
  loop {
    look()
    await Window.wait_for(["storage", "visibilitychange"])
  }
}
