// The belt, the hopper and the fences, seen from above.
import ../rules/fence
import ../rules/line { Line }
import ../scene/floor { Blade }
import ../scene/vector { Vector, at, toward }
import ../words
import ./ink { Pen }

const rubber = "#a9d3c4"
const marking = "#4d8273"
const steel = "#5d4a42"
const brass = "#e0a93b"
const dark_brass = "#6e4a12"
const slat_spacing = 32.0
const blade_thickness = 7.0

pub fn paint_belt(pen: Pen, travel: F64) {
  ink.slab(pen, at(0.0, 0.0), at(floor.belt_end, floor.height), rubber)
  var x = travel.floor_mod(slat_spacing)
  while x < floor.belt_end {
    ink.stroke(pen, [at(x, 0.0), at(x, floor.height)], "#9fcabb", 2.0)
    x += slat_spacing
  }

  ink.slab(pen, at(floor.belt_end - 10.0, 0.0), at(10.0, floor.height), "rgb(0 40 30 / 0.2)")
  for top in [0.0, floor.height - floor.rail] {
    ink.slab(pen, at(0.0, top), at(floor.belt_end, floor.rail), steel)
    for bolt in 25..1050 by 95 {
      ink.disc(pen, at(F64(bolt), top + floor.rail / 2.0), 2.5, ink.faint)
    }
  }
}

pub fn paint_instructions(pen: Pen) {
  ink.label(pen, words.instruction, at(floor.belt_end / 2.0, 36.0), "#2f5a4e", size: 18)
}

// Pieces come out from under this, so it's painted after them.
pub fn paint_hopper(pen: Pen, built: Line) {
  mouth = floor.hopper(built)
  ink.slab(pen, mouth - at(56.0, 36.0), at(98.0, 84.0), "rgb(0 0 0 / 0.22)", rounding: 14.0)
  ink.slab(pen, mouth - at(60.0, 42.0), at(98.0, 84.0), "#b06a3b", rounding: 14.0)
  for (radius, color) in [
    (33.0, "#e2a373"), (29.0, "#8a4c27"), (21.0, "#5e3018"), (12.0, "#2f160a"),
  ] {
    ink.disc(pen, mouth - at(3.0, 0.0), radius, color)
  }
}

pub fn paint_stations(pen: Pen, built: Line) {
  for station, held in built.stations {
    pivot = floor.pivot(built, station)
    gantry = [at(pivot.x, floor.rail), at(pivot.x, floor.height - floor.rail)]
    ink.stroke(pen, gantry, "rgb(30 70 58 / 0.16)", 4.0)
    if held is some(found) {
      paint_dial(pen, pivot)
      paint_blade(pen, Blade { fence: found, pivot })
    } else {
      ink.disc(pen, pivot, 15.0, marking)
      ink.label(pen, "+", pivot, ink.cream, size: 22)
    }
  }
}

// A tick for each notch that the blade can be set to.
fn paint_dial(pen: Pen, pivot: Vector) {
  for setting in fence.settings {
    along = toward(F64(setting.degrees()))
    ink.stroke(pen, [pivot - along * 96.0, pivot - along * 102.0], "rgb(30 70 58 / 0.35)", 1.5)
  }
}

// The metal lies behind the face that pieces slide on.
fn paint_blade(pen: Pen, blade: Blade) {
  inset = blade_thickness / 2.0
  behind = blade.outward() * -inset
  var spine: List<Vector> = [blade.tail() + behind]
  for step in 0..=8 {
    spine.push(
      blade.curl_center() + blade.outward(curled: F64(step) / 8.0) * (floor.curl_radius - inset)
    )
  }

  ink.stroke(pen, spine.map(point => point + at(2.0, 3.0)), "rgb(0 0 0 / 0.2)", blade_thickness)
  ink.stroke(pen, spine, dark_brass, blade_thickness)
  ink.stroke(pen, spine, brass, blade_thickness - 2.5)
  hub = blade.pivot + behind * 2.6
  for (radius, color) in [(9.0, dark_brass), (7.0, brass), (2.5, dark_brass)] {
    ink.disc(pen, hub, radius, color)
  }
}
