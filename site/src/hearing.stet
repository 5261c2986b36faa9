// A cautious model of the ear, which decides whether two blurps can be told apart.
import ./bands { Band, Losses, band_count }
import ./vowels { Vowel }

// The ear is tried on two scales: the lids' steps, and the tenths of a decibel that are really
// lost. A band that's more than `audible_depth` below the loudest is drowned out, so cutting it
// further doesn't count as a change. The balance between two bands has to shift by `clear_shift`.
table Scale | audible_depth: Int | clear_shift: Int {
  steps     | 4                  | 3
  tenths    | 240                | 120
}

const tenths_per_step = 60

// How many tenths of a decibel the bare pot loses in each band. synth.tests measures these in the
// synthesizer's samples.
pub const bare_losses: Losses = [0, 11, 28, 50, 67, 86, 107, 132]

// What a listener would write down for one blurp.
pub type Heard = exactly(Vowel) | nearly(Vowel) | mud

fn least_loss(losses: Losses) -> Int {
  claim any band in 0..band_count { losses[band] == result }
  claim every band in 0..band_count { losses[band] >= result }

  losses.min() else panic("a blurp has bands")
}

// How many steps one band seems to be below another. This and the claims that use it have their own
// numbers, so that a slip in the constants above can't change them too.
spec fn balance(losses: Losses, band: Band, other: Band) -> Int {
  drowned = (losses.min() else 0) + 4
  min(losses[band], drowned) - min(losses[other], drowned)
}

spec fn differ_by_3_steps(first: Losses, second: Losses) -> Bool {
  any band in 0..band_count {
    any other in 0..band_count {
      balance(first, band, other) - balance(second, band, other) >= 3
    }
  }
}

// What a band really loses, in tenths of a decibel: 6 dB for each step, plus the bare pot's own.
spec fn real_loss(losses: [Int], band: Int) -> Int {
  require losses.size == band_count and 0 <= band < band_count

  60 * losses[band] + [0, 11, 28, 50, 67, 86, 107, 132][band]
}

// The real loss of the loudest band, among this one and those below it.
spec fn least_real_loss(losses: [Int], last: Int) -> Int {
  require losses.size == band_count and 0 <= last < band_count
  claim any band in 0..=last { real_loss(losses, band) == result }
  claim every band in 0..=last { real_loss(losses, band) >= result }

  if last == 0 { return real_loss(losses, 0) }
  min(least_real_loss(losses, last - 1), real_loss(losses, last))
}

// How many tenths of a decibel one band seems to be below another, in the sound that's played.
spec fn real_balance(losses: [Int], band: Band, other: Band) -> Int {
  require losses.size == band_count

  drowned = least_real_loss(losses, band_count - 1) + 240
  min(real_loss(losses, band), drowned) - min(real_loss(losses, other), drowned)
}

pub spec fn differ_by_12_db(first: [Int], second: [Int]) -> Bool {
  require first.size == band_count and second.size == band_count

  any band in 0..band_count {
    any other in 0..band_count {
      real_balance(first, band, other) - real_balance(second, band, other) >= 120
    }
  }
}

pub fn can_tell_apart(first: Losses, second: Losses) -> Bool {
  claim result == (differ_by_3_steps(first, second) and differ_by_12_db(first, second))

  // Drowning a band out can hide a difference, but it never makes one up.
  claim if result {
    any band in 0..band_count {
      any other in 0..band_count {
        (first[band] - first[other]) - (second[band] - second[other]) >= 3
      }
    }
  }

  differ_in_steps(first, second) and differ_in_sound(first, second)
}

fn differ_in_steps(first: Losses, second: Losses) -> Bool {
  claim result == differ_by_3_steps(first, second)

  has_clear_shift(first, second, :steps)
}

fn differ_in_sound(first: Losses, second: Losses) -> Bool {
  claim result == differ_by_12_db(first, second)

  has_clear_shift(real_losses(first), real_losses(second), :tenths)
}

// The losses in tenths of a decibel, with the bare pot's own.
fn real_losses(losses: Losses) -> Losses {
  claim every band in 0..band_count { result[band] == real_loss(losses, band) }
  claim least_loss(result) == least_real_loss(losses, band_count - 1)

  var real = bare_losses
  for band in 0..band_count { real[band] += tenths_per_step * losses[band] }
  real
}

fn has_clear_shift(first: Losses, second: Losses, scale: Scale) -> Bool {
  first_drowned = least_loss(first) + scale.audible_depth
  second_drowned = least_loss(second) + scale.audible_depth
  shifts = List.filled_by(
    band_count,
    band => min(first[band], first_drowned) - min(second[band], second_drowned),
  )

  shifts.any(high => shifts.any(low => high - low >= scale.clear_shift))
}

pub proof fn loudness_alone_is_not_enough(first: Losses, second: Losses, steps: Int) {
  require every band in 0..band_count { second[band] == first[band] + steps }
  claim not can_tell_apart(first, second)
}

pub proof fn single_steps_are_not_enough(first: Losses, second: Losses) {
  require every band in 0..band_count { -1 <= first[band] - second[band] <= 1 }
  claim not can_tell_apart(first, second)
}

pub fn hear(losses: Losses) -> Heard {
  claim match result {
    :exactly(vowel) => losses == vowel.losses
    :nearly(vowel) => not can_tell_apart(losses, vowel.losses)
      and every other: Vowel { losses != other.losses }
    :mud => every vowel: Vowel { can_tell_apart(losses, vowel.losses) }
  }

  alike = Vowel.all.filter(vowel => not can_tell_apart(losses, vowel.losses))
  nearest = alike.min_by(vowel => steps_between(losses, vowel.losses)) else return :mud

  // A vowel can't be told from itself, so an exact one is among those that are alike.
  prove every vowel: Vowel {
    if losses == vowel.losses { alike.has(vowel) }
  }

  if losses == nearest.losses { :exactly(nearest) } else { :nearly(nearest) }
}

pub fn Heard.caption(self) -> Text {
  match self {
    :exactly(vowel) => vowel.name
    :nearly(vowel) => "{vowel.name}-ish"
    :mud => "blurp"
  }
}

// How many steps would have to be added or taken away, over all the bands, to make two blurps
// equal.
pub fn steps_between(first: Losses, second: Losses) -> Int {
  claim result >= 0 and (result == 0) == (first == second)

  List.filled_by(band_count, band => (first[band] - second[band]).abs()).sum()
}
