// Lids, and what a stack of them does to the blurps that pass through it.
import ./bands { Band, Losses, band_count }

pub const deepest_notch = 6

// A notch takes this many steps from its band.
pub type Notch = Int where 0 <= it <= deepest_notch
pub type Sector = [Notch; band_count]

// The sectors are listed clockwise, and `turn` counts how many of them the lid has been turned by,
// clockwise too.
pub data Lid { sectors: List<Sector>, turn: Int = 0 } where sectors.size > 0

// The sector that a blurp passes through. The first blurp is number 0.
pub fn Lid.sector_for(self, blurp: Int) -> Sector {
  // Each sector is handed on by one blurp for every click that the lid is turned.
  claim result == @sectors[(blurp - @turn).floor_mod(@sectors.size)]

  count = @sectors.size
  @sectors[(blurp.floor_mod(count) - @turn.floor_mod(count)).floor_mod(count)]
}

pub fn Lid.notch(self, blurp: Int, band: Band) -> Int {
  claim result == @sectors[(blurp - @turn).floor_mod(@sectors.size)][band]

  @sector_for(blurp)[band]
}

pub fn losses_through(stack: [Lid], blurp: Int) -> Losses {
  claim every band in 0..band_count { result[band] == stack.sum(lid => lid.notch(blurp, band)) }

  var losses: Losses = [0; band_count]
  for band in 0..band_count { losses[band] = stack.sum(lid => lid.notch(blurp, band)) }
  losses
}

pub proof fn order_makes_no_difference(stack: [Lid], shuffled: [Lid], blurp: Int) {
  require is_permutation(stack, shuffled)
  claim losses_through(stack, blurp) == losses_through(shuffled, blurp)
}

pub proof fn no_lid_makes_a_band_louder(stack: [Lid], blurp: Int, band: Band) {
  require stack.size > 0
  claim losses_through(stack, blurp)[band] >= losses_through(stack[..stack.size - 1], blurp)[band]
}
