// Changing the fences and the mold, and undoing a Clear.
import widgets/toasts
import ../rules/assortment { Kind }
import ../rules/fence { Fence }
import ../rules/line { Line, Station }
import ../scene/handles { Handle }
import ../scene/vector { Vector }
import ./game
import ./saving

pub fn set_fence(station: Station, to: Fence?) {
  if game.built.stations[station] == to { return }
  name = game.kind.name
  saving.change(it => it.lines.get_or_insert(name, Line {}).stations[station] = to)
}

pub fn reshape(handle: Handle, point: Vector) {
  saving.change(it => it.remold(handles.pulled(it.own_mold, handle, point)))
}

pub fn clear_belt() { _ = replace_line(game.kind, Line {}, "Cleared") }

// Returns false if the change was refused. Fences may have been built since a Clear, here or in
// another tab, so an Undo can be undone too.
fn replace_line(of: Kind, wanted: Line, verb: Literal) -> Bool {
  displaced = saving.change(it => replace(edit it.lines.get_or_insert(of.name, Line {}), wanted))
    else return false
  if not displaced.fences().is_empty() and displaced != wanted { offer_undo(of, displaced, verb) }
  true
}

action offer_undo(of: Kind, displaced: Line, verb: Literal) {
  overlap if running

  // A press that's refused still takes the toast away, so the offer is made again.
  while await toasts.show_with_button("{verb} the fences for {of.title}.", "Undo") {
    if replace_line(of, displaced, "Replaced") { return }
  }
}
