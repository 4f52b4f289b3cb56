// One fence, and what it does to a piece.
//
// A piece settles against the fence's straight blade and slides along it. The blade ends in a curl,
// which swings that side around until it lies along the belt, and lets go.
import json { Json }
import ./angle { Angle, wrap }
import ./piece { Piece, Side }

pub const shallowest = 20
pub const steepest = 80
pub const notch = 5

// The angle between the blade and the belt.
pub type Slant = Int where shallowest <= it <= steepest and it % notch == 0

// The belt runs to the right, and a fence steers pieces down or up the screen.
pub table Steer | sign: Int {
  down          | 1
  up            | -1
}

Steer is Json

pub data Fence { steer: Steer, slant: Slant }
Fence is Json

// How a new fence is set.
pub const usual = Fence { steer: :down, slant: 45 }

// Every way to set a fence, with the shallowest first.
pub const settings: List<Fence> = list_settings()

fn list_settings() -> List<Fence> {
  var found = List<Fence>()
  for slant in shallowest..=steepest by notch {
    for steer in Steer.all { found.push(Fence { steer, slant }) }
  }

  found
}

pub proof fn no_setting_is_missing() {
  claim every setting: Fence { settings.has(setting) }
}

pub fn Fence.flipped(self) -> Fence {
  Fence { ..self, steer: if @steer == :down { :up } else { :down } }
}

// The direction in which a piece slides along the blade.
pub fn Fence.degrees(self) -> Int { @steer.sign * @slant }

// The direction from a piece to the end of the curl, as it leaves.
fn Steer.toward_curl(self) -> Int { -90 * @sign }

// The heading of a piece that leaves on this side. Facing forward is a heading of 0.
pub fn Steer.release(self, side: Side) -> Angle { wrap(@toward_curl() - side) }

// The direction of the piece that's turned toward the blade, when it arrives with this heading.
pub fn Fence.facing(self, heading: Angle) -> Angle {
  wrap(@steer.toward_curl() + @degrees() - heading)
}

// The side that settled against a fence, and the heading with which the piece left.
pub data Passage { side: Side, heading: Angle }

pub fn Fence.pass(self, piece: Piece, heading: Angle) -> Passage {
  claim never panics
  claim terminates
  claim piece.rests_on(result.side)

  // It rolls onto that side from whichever part of it met the blade. A blade that steers down is
  // above the piece and ahead of it, and one that steers up is below and ahead.
  spec toward_blade = if @steer == :down { 270 + @slant } else { 90 - @slant }
  claim piece.comes_to_rest(wrap(toward_blade - heading), result.side)

  // The side that settled is left lying along the belt, facing the fence.
  claim wrap(result.side + result.heading) == if @steer == :down { 270 } else { 90 }

  side = piece.settle(@facing(heading))
  Passage { side, heading: @steer.release(side) }
}
