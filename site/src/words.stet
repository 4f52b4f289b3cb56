// How the page names things.
import ./rules/angle { Angle }
import ./rules/braid { Strand }
import ./rules/fence { Fence }
import ./rules/line { Line, Station }
import ./rules/piece { Piece, Side }
import ./rules/ride
import ./rules/solver { Hint }

pub const instruction = "Drag a fence to turn it. Press a + to add one."

// Sides are lettered clockwise.
pub fn side_name(piece: Piece, side: Side) -> Text {
  "{Char(u8.wrap(Int('A') + piece.side_number(side)))}"
}

pub fn fence_count(count: Int) -> Text { count.with_noun("fence", "fences") }

pub fn degrees(signed: Int) -> Text {
  if signed < 0 { "−{-signed}°" } else { "{signed}°" }
}

// What happens to a strand that's rejected.
pub fn story(piece: Piece, strand: Strand) -> Text {
  count = strand.starts.size.with_noun("starting angle", "starting angles")
  middle = degrees(angle.signed(strand.middle()))
  sides = strand.passages.map(passage => side_name(piece, passage.side)).join(" → ")
  "{count} around {middle} will settle on side {sides}, and arrive {error(piece, strand)} off."
}

// How far a strand's pieces are from fitting their pockets.
pub fn error(piece: Piece, strand: Strand) -> Text {
  miss(strand.passages.last()?.heading else strand.middle(), ride.pocket(piece))
}

pub fn miss(heading: Angle, pocket: Angle) -> Text { degrees(angle.signed(heading - pocket).abs()) }

// The braid, for someone who can't see it.
pub fn merging(strands: [Strand]) -> Text {
  var text = "The braid: 360 starting angles"
  for number in 0..(strands.first()?.passages.size else 0) {
    text += ", then {braid.ropes(strands, number).size}"
  }

  "{text}. {braid.packed_angles(strands)} of 360 packed."
}

pub fn setting(of: Fence) -> Text { "{of.slant}° {of.steer.name}" }

// How to read a station's chart.
pub fn chart_key(built: Line, station: Station) -> Text {
  rows = match built.stations[..station].find_last_where(held => held is not none) {
    some(earlier) => "Rows: the side leaving fence {earlier + 1}. Cells: the side settling here."
    none => "No fence comes earlier, so each row is the side settling here."
  }

  "{rows} A tick means packed."
}

pub fn advice(hint: Hint) -> Text {
  place = ["first", "second", "third", "fourth", "fifth"][hint.station]
  match hint.fence {
    some(wanted) => "Try {setting(wanted)} at the {place} station."
    none => "Remove the fence at the {place} station."
  }
}

// A piece can rest on a rounded corner, so its sides needn't all be flat.
pub fn ways_to_rest(piece: Piece) -> Text {
  "{piece.sides().size.with_noun("way", "ways")} to rest"
}

pub fn prospects(piece: Piece, par: Int?) -> Text {
  match par {
    some(count) => "It can be packed with {fence_count(count)}."
    none if piece.sides().size >= 5 =>
      "Five fences can't pack it. Try a shape with fewer flat sides."
    none => "Five fences can't pack it. Try moving the balance point."
  }
}
