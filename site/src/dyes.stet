// The color that stands for a side, in the braid and in the chart.
import ./rules/piece { Piece, Side }

// None of these is red, which is kept for the stubborn exception.
const palette: List<Literal> = [
  "#f5c451", "#6cc3f0", "#b79cf5", "#a5d96a", "#f3e3c8", "#4fd1c5", "#f09a55",
]

pub fn of_side(piece: Piece, side: Side) -> Literal {
  palette[piece.side_number(side) % palette.size]
}
