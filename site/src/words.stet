// How the page names things.
import ./rules/piece { Piece, Side }

// Sides are lettered clockwise.
pub fn side_name(piece: Piece, side: Side) -> Text {
  "{Char(u8.wrap(Int('A') + piece.sides().count(other => other < side)))}"
}
