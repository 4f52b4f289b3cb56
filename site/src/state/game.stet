// The chocolate that the player has chosen, the fences that are built for it, and what follows.
import ../rules/assortment { Kind }
import ../rules/braid
import ../rules/piece { Piece }
import ../rules/ride
import ../rules/solver
import ./saving
import ./trial

pub var kind = saving.saved.last_kind

pub live own_mold = saving.saved.own_mold
pub live piece = Piece(@kind.shape(own_mold: @own_mold))
pub live pocket = ride.pocket(@piece)
pub live par = solver.par(@piece)
pub live built = saving.saved.line(@kind)
pub live is_at_par = @built.fences().size == @par
pub live strands = braid.strands(@piece, @built.fences())
pub live stubborn_strand = braid.stubborn(@strands)

pub fn choose(chosen: Kind) {
  @kind = chosen
  trial.forget_angle()
  saving.remember_kind(chosen)
}
