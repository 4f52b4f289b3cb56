// Paints one chocolate, from the same corners that the rules roll it on.
import browser
import math { tau }
import ../rules/assortment { Kind }
import ../rules/shape { Corner, Shape }
import ../scene/floor
import ../scene/route { Pose }
import ../scene/vector { Vector, at, toward }
import ./ink { Pen }

table Coating | body: Str | shine: Str | shade: Str | piping: Str {
  dark        | "#4a2616" | "#8a5538"  | "#241008"  | "#e9c48a"
  milk        | "#8a4f2a" | "#c58a5a"  | "#4c2611"  | "#f8e6c4"
  caramel     | "#dc9a3c" | "#ffd98f"  | "#8a5516"  | "#5a3012"
  ruby        | "#c2466a" | "#f08fa8"  | "#701c38"  | "#ffe9ec"
}

table coating_of(kind: Kind) -> Coating {
  :cordial or :wedge or :cat => :dark
  :drop or :fish or :shell   => :milk
  :duck or :homemade         => :caramel
  :heart                     => :ruby
}

// The lines that are piped on top, as SVG paths in the shape's units.
table piping_of(kind: Kind) -> Str {
  :cordial  => "M-40 -18 Q-26 -58 -14 -30 T12 -32 T40 -22"
  :drop     => "M-60 2 Q-58 -24 -34 -27 M12 4 L4 30 M34 18 L29 33"
  :fish     => "M52 -10 l1 0 M28 -28 Q40 0 28 28 M-20 -10 Q-26 0 -20 10"
  :wedge    => "M-46 -42 L62 38 M-46 -14 L-46 38 L-38 38"
  :cat      => "M-38 -2 q9 -11 18 0 M20 -2 q9 -11 18 0 M-18 30 q9 10 18 0 q9 10 18 0 M-58 24 l16 -3 M58 24 l-16 -3"
  :heart    => "M-68 -26 Q-66 -54 -38 -56 M40 -56 Q58 -58 64 -42"
  :duck     => "M42 -52 l1 0 M-46 22 Q-34 54 4 46 Q24 40 26 22"
  :shell    => "M-16 36 L-66 -2 M-9 24 L-44 -42 M0 20 L0 -60 M9 24 L44 -42 M16 36 L66 -2 M-20 58 L20 58"
  :homemade => "M-8 -14 L0 -24 L8 -14"
}

pub type Sprite { body: Path2D, piping: Path2D, coating: Coating, balance: Vector, scale: F64 }

pub fn Sprite.new(kind: Kind, outline: Shape) -> Sprite {
  Sprite {
    body: body_of(outline.corners),
    piping: Path2D(piping_of(kind)),
    coating: coating_of(kind),
    balance: at(F64(outline.balance.x), F64(outline.balance.y)),
    scale: floor.scale_of(outline),
  }
}

// The polygon through the corners' centers, and a band from each circle to the next. All of them
// run clockwise, so that they fill as one.
fn body_of(corners: [Corner]) -> Path2D {
  path = Path2D()
  for corner in corners { path.line_to(corner.x, corner.y) }
  path.close_path()
  for number, corner in corners {
    path.add_path(band(corner, corners[(number + 1) % corners.size]))
  }

  path
}

// Two circles and the space between their tangents, like a belt around two pulleys.
fn band(from: Corner, to: Corner) -> Path2D {
  step = at(F64(to.x - from.x), F64(to.y - from.y))
  direction = step.degrees().to_radians()
  spread = (F64(from.radius - to.radius) / step.length()).clamp(-1.0, 1.0).acos()
  path = Path2D()
  path.arc(from.x, from.y, from.radius, direction + spread, direction - spread + tau)
  path.arc(to.x, to.y, to.radius, direction - spread, direction + spread)
  path.close_path()
  path
}

// Moves the pen into the shape's own units, until it's restored. A zoom of 1 is the size on the
// belt.
fn Sprite.enter(self, pen: Pen, pose: Pose, zoom: F64) {
  pen.save()
  pen.translate(pose.position.x, pose.position.y)
  pen.rotate(pose.heading.to_radians())
  pen.scale(@scale * zoom, @scale * zoom)
  pen.translate(-@balance.x, -@balance.y)
}

pub fn Sprite.paint_flat(self, pen: Pen, pose: Pose, color: Str, zoom: F64 = 1.0) {
  @enter(pen, pose, zoom)
  pen.fill_style = color
  pen.fill(@body)
  pen.restore()
}

pub fn Sprite.paint(self, pen: Pen, pose: Pose, zoom: F64 = 1.0) {
  shadow = Pose { ..pose, position: pose.position + at(1.5, 2.5) * zoom }
  @paint_flat(pen, shadow, "rgb(0 0 0 / 0.28)", zoom: zoom)
  @enter(pen, pose, zoom)
  pen.stroke_style = @coating.shade
  pen.line_width = 5
  pen.stroke(@body)
  @paint_coating(pen, toward(55.0 - pose.heading))
  pen.stroke_style = @coating.piping
  pen.line_width = 6
  pen.stroke(@piping)
  ink.disc(pen, @balance, 12.0, @coating.shade)
  ink.disc(pen, @balance, 9.0, ink.gold)
  pen.restore()
}

// The light stays at the top left however the piece turns, and catches the edge on that side.
fn Sprite.paint_coating(self, pen: Pen, from_light: Vector) {
  pen.save()
  pen.clip(@body)
  pen.fill_style = @coating.shine
  pen.fill(@body)
  pen.translate(from_light.x * 6.0, from_light.y * 6.0)
  gloss = pen.create_linear_gradient(0, 0, from_light.x * 170.0, from_light.y * 170.0)
  gloss.add_color_stop(0, @coating.body)
  gloss.add_color_stop(1, @coating.shade)
  pen.fill_style = gloss
  pen.fill(@body)
  pen.restore()
}
