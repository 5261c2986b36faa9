// The mud's sound is divided into bands of pitch, and a lid weakens each band by whole steps.

pub const band_count = 8

// The middle of each band, in hertz. They sit where a low voice has its vowels' resonances.
pub const band_centers: [F64; band_count] = [
  290.0, 480.0, 740.0, 1080.0, 1400.0, 1800.0, 2350.0, 3050.0,
]

pub type Band = Int where 0 <= it < band_count

pub type Loss = Int where it >= 0

// How many steps one blurp loses in each band, from the lowest band to the highest.
pub type Losses = [Loss; band_count]

// The losses of several blurps, in the order that they're heard.
pub type Utterance = List<Losses>
