// What the player has chosen and built.
import ./rules/assortment { Kind }
import ./rules/piece { Piece }

pub var kind = Kind.cordial
pub live piece = Piece(@kind.shape())

pub fn choose(chosen: Kind) { @kind = chosen }
