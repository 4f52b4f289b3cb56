// The chocolates that the factory makes, from the easiest to the hardest, and then the player's.
import json { Json }
import ./mold { Mold }
import ./shape { Coordinate, Corner, Point, Radius, Shape }

pub table Kind | title: Str | blurb: Str {
  cordial      | "Cordial"  | "Its cherry has sunk, so it always rolls onto its base. Find the way to steer it so that it ends up upright."
  drop         | "Drop"     | "It has two flat sides. Find a slant that tips one over and spares the other."
  fish         | "Fish"     | "Most land on their backs or bellies, but a few insist on standing on their tails."
  wedge        | "Wedge"    | "Three honest sides. Strands that lie close together are the easiest to merge."
  cat          | "Cat"      | "A fence bridges the gap between its ears, so they count as a flat side too."
  heart        | "Heart"    | "It's only a little lopsided, and that little is all you have to work with."
  duck         | "Duck"     | "It can lean on its beak, its tail or its head. Watch the thinnest strand."
  shell        | "Shell"    | "Five sides, and nearly symmetrical. This one takes the whole belt."
  homemade     | "Your own" | "Mold any shape that you like, and see whether fences can tame it."
}

Kind is Json

pub fn Kind.next(self) -> Kind? { Kind.all.get(Int(self) + 1) }

pub fn Kind.shape(self, own_mold: Mold = Mold {}) -> Shape {
  match self {
    :cordial => outline(0, 24, [(0, -8, 70), (20, 34, 30), (-20, 34, 30)])
    :drop => outline(-14, 8, [(-34, 0, 48), (80, 40, 8)])
    :fish => outline(4, 2, [
      (-84, -40, 8), (-44, 0, 10), (22, 0, 48), (84, 4, 10), (22, 0, 48), (-44, 0, 10),
      (-84, 40, 8), (-72, 0, 6),
    ])
    :wedge => outline(-14, 16, [(-56, -62, 10), (92, 46, 10), (-56, 46, 10)])
    :cat => outline(0, 6, [
      (-52, -72, 8), (-16, -30, 8), (16, -30, 8), (52, -72, 8), (26, 14, 46), (-26, 14, 46),
    ])
    :heart => outline(9, 0, [(-40, -28, 46), (4, -10, 10), (46, -38, 36), (14, 78, 8)])
    :duck => outline(-7, 17, [
      (-84, -20, 7), (-20, 10, 16), (20, 0, 10), (34, -46, 28), (82, -40, 6), (34, -46, 28),
      (26, 0, 14), (30, 30, 36), (-32, 30, 36),
    ])
    :shell => outline(0, -16, [
      (-66, -2, 22), (-26, 0, 4), (-42, -38, 24), (-8, -12, 4), (0, -54, 25), (8, -12, 4),
      (42, -38, 24), (26, 0, 4), (66, -2, 22), (20, 46, 6), (32, 64, 6), (-32, 64, 6), (-20, 46, 6),
    ])
    :homemade => own_mold.shape()
  }
}

fn outline(
  balance_x: Coordinate,
  balance_y: Coordinate,
  circles: [(Coordinate, Coordinate, Radius)],
) -> Shape {
  corners = circles.map(((x, y, radius)) => Corner { x, y, radius })
  Shape { corners, balance: Point { x: balance_x, y: balance_y } }
}
