// The keys that stars are saved under. To learn which stars the player has, ask stars.stet.
//
// A browser has no lock on its storage, so of two windows that write one key at once, one loses.
// Each star is therefore a key of its own, and silver's isn't gold's. A key's text only gives the
// order in which they were last earned.
import json
import storage
import ../rules/progress { Star }

const prefix = "every-chocolate/star/"

// The latest comes last.
pub var earned = read_all()

live _other_tabs = storage.watch(prefix, on.outside_change: @earned = read_all())

fn key_of(star: Star) -> Text {
  // So no two stars share a key.
  claim result.starts_with(prefix) and json.try_decode<Star>(result[prefix.size..]) == star

  prefix + json.encode(star)
}

fn keys() -> List<Text> { Storage.keys(:local).filter(key => key.starts_with(prefix)) }

fn turn_of(key: Str) -> Int { Storage.get(:local, key)?.to_int() else 0 }

fn read_all() -> List<Star> {
  keys().sorted_by(turn_of).filter_map(key => json.try_decode<Star>(key[prefix.size..]))
}

// Returns false if it couldn't be saved.
pub fn keep(star: Star) -> Bool {
  @earned.push(star)
  turn = (keys().map(turn_of).max() else 0) + 1
  Storage.set(:local, key_of(star), "{turn}")
}

// The stars are renamed and not erased, as the rest of a save that can't be read is.
pub fn set_aside() {
  @earned.clear()
  for key in keys() {
    turn = Storage.get(:local, key)
    _ = Storage.set(:local, key, none)
    _ = Storage.set(:local, "unread/{key}", turn)
  }
}
