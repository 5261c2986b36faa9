// Turns a blurp's losses into a filter that weakens each band by just that much.
import math { tau }
import ./bands { Losses, band_centers, band_count }

pub const sample_rate = 24_000.0

// Each step halves a band's amplitude, which is very nearly 6 dB.
const step_gain = 0.5

// A filter rings for this many samples, which is enough to separate the two lowest bands.
const length = 512

// With no lids on it, the pot's own sound falls away gently above one pitch, and steeply above
// another, much as a voice does.
const mellow_hertz = 650.0
const highest_hertz = 3700.0

const cosines = List.filled_by(length, i => (tau * F64(i) / F64(length)).cos())

// The loss at any pitch. It's the band's own at each band's center, and eases from one to the next.
fn loss_at(losses: Losses, hertz: F64) -> F64 {
  above = band_centers.partition_point(center => center <= hertz)
  if above == 0 { return F64(losses[0]) }
  if above == band_count { return F64(losses[band_count - 1]) }
  below = above - 1
  part = (hertz - band_centers[below]) / (band_centers[above] - band_centers[below])
  F64(losses[below]) + F64(losses[above] - losses[below]) * ease(part)
}

// Rises smoothly from 0 to 1 as `part` does, and is level on either side.
pub fn ease(part: F64) -> F64 {
  x = part.clamp(0.0, 1.0)
  x * x * (3.0 - 2.0 * x)
}

fn bare_gain(hertz: F64) -> F64 {
  1.0 / ((hertz / mellow_hertz).hypot(1.0) * (hertz / highest_hertz).pow(6.0).hypot(1.0))
}

// What one click in the pot sounds like, once it has come through the lids.
pub fn impulse_response(losses: Losses) -> List<F64> {
  log_gains = List.filled_by(length, i => {
    hertz = F64(min(i, length - i)) * sample_rate / F64(length)
    bare_gain(hertz).ln() + loss_at(losses, hertz) * step_gain.ln()
  })

  minimum_phase(cepstrum(log_gains))
}

fn cepstrum(log_gains: [F64]) -> List<F64> {
  List.filled_by(length / 2, n => {
    var total = 0.0
    for i, log_gain in log_gains { total += log_gain * cosines[i * n % length] }
    total / F64(length)
  })
}

// Many responses have the same gains. This is the one that starts at once and then rings down, as a
// throat's does. The recursion is from Oppenheim and Schafer's "Discrete-Time Signal Processing".
fn minimum_phase(terms: [F64]) -> List<F64> {
  var response: List<F64> = [terms[0].exp()]
  for n in 1..length {
    var total = 0.0
    for k in 1..min(n + 1, terms.size) { total += 2.0 * F64(k) * terms[k] * response[n - k] }
    response.push(total / F64(n))
  }

  response
}
