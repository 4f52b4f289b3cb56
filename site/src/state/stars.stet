// Which stars the player has, and winning another.
//
// A star is saved under a key of its own, by star_keys.stet. There are two exceptions, which are
// within the main save: the stars that earlier pages left there, and one that's won while the
// browser's storage is full.
import ../rules/assortment { Kind }
import ../rules/batch { Batch }
import ../rules/progress { Medal }
import ./saving
import ./star_keys

live all = saving.saved.all_stars(star_keys.earned)

pub fn medal(of: Kind) -> Medal? { @all.medal(of, saving.saved.own_mold) }

pub live can_go_back = @all.way_back(saving.saved.own_mold) is not none

pub fn go_back_to_starred() { saving.go_back(star_keys.earned) }

pub fn award(kind: Kind, counted: Batch) {
  if not counted.filled_the_box() { return }
  saving.read_again()
  star = saving.saved.star_for(kind, counted) else return

  // If storage is full, the main save tells the player so, and tries again with its next change.
  if not star_keys.keep(star) { saving.keep_within(star) }
}

// A main save that can't be read starts the whole game afresh.
task start_afresh {
  run while saving.is_unreadable

  star_keys.set_aside()
}
