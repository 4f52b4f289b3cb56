// The main save, which has the chosen chocolate, the fences and the mold. It's changed only here.
import storage
import ../rules/assortment { Kind }
import ../rules/progress { Progress, Star }
import ../taps

const storage_key = "every-chocolate"

live slot = storage.slot(storage_key, progress.first_visit(), from_text: progress.read)

pub live saved = @slot.value
pub live is_unreadable = @slot.is_unreadable

// Takes in what another tab has saved, if this one hasn't yet heard of it.
pub fn read_again() { @slot.read_again() }

// A control changes a fence or the mold through this, and so needn't look out for a stray tap. For
// one of those it changes nothing, and returns none.
pub fn change<R: Owned>(make_change: pure fn(edit Progress) -> R) -> ignorable R? {
  if taps.is_stray { return none }
  some(@slot.change(make_change))
}

// These three are made whether or not a tap is stray.

pub fn remember_kind(chosen: Kind) { @slot.change(it => it.last_kind = chosen) }

pub fn keep_within(star: Star) { @slot.change(it => it.keep_within(star)) }

pub fn go_back(saved_apart: [Star]) { @slot.change(it => it.go_back(it.all_stars(saved_apart))) }
