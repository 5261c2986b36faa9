// The SVG paths of curves and lids.
import math { tau }
import ./bands { Losses, band_count }
import ./lids { Lid, Sector }

// A chart and the strips under it share this scale, so that each band makes a column.
const band_width = 30
pub const chart_width = band_width * band_count
pub const chart_height = 90
pub const strip_height = 80
const step_height = 10

// A deeper loss than this is off the bottom of a chart.
pub const deepest_charted = 7

pub const wheel_radius = 100.0
const wheel_step = 8.0

// This many bands' worth of uncut rim lies between one sector and the next.
const sector_gap = 2.0

pub fn band_x(band: Int) -> Int { band * band_width + band_width / 2 }

pub fn loss_y(loss: Int) -> Int { (loss + 1) * step_height }

// With its handles a third of the way along, each piece eases just as the filter does.
pub fn curve(losses: Losses) -> Text {
  handle = band_width / 3
  var path = "M 0 {loss_y(losses[0])} H {band_x(0)}"
  for band in 1..band_count {
    (x, from, to) = (band_x(band), loss_y(losses[band - 1]), loss_y(losses[band]))
    path.add(" C {x - 2 * handle} {from} {x - handle} {to} {x} {to}")
  }

  "{path} H {chart_width}"
}

// Points down at the foot of a band's column.
pub fn arrowhead(band: Int) -> Text { "M {band_x(band)} {chart_height} l -13 -12 h 26 Z" }

pub fn area_under(losses: Losses) -> Text { "{curve(losses)} V {chart_height} H 0 Z" }

// One sector's rim, rolled out flat.
pub fn strip(sector: Sector) -> Text {
  teeth = sector.map(notch => "V {notch * step_height} h {band_width}")
  "M 0 {strip_height} {teeth.join(" ")} V {strip_height} Z"
}

// A whole lid, before it's turned, with the middle of its first sector at the top.
pub fn wheel(lid: Lid) -> Text {
  count = lid.sectors.size
  var path = "M {point(edge(0, 0, count), wheel_radius)}"
  for i, sector in lid.sectors {
    for band, notch in sector {
      radius = wheel_radius - wheel_step * F64(notch)
      path.add(arc(edge(i, band, count), edge(i, band + 1, count), radius))
    }

    path.add(arc(edge(i, band_count, count), edge(i + 1, 0, count), wheel_radius))
  }

  "{path} Z"
}

// The lines between a lid's sectors.
pub fn spokes(count: Size) -> Text {
  List.filled_by(count, i => "M 0 0 L {point((F64(i) - 0.5) / F64(count), wheel_radius)}").join(" ")
}

// Where a band's notch begins, as a part of a whole turn.
fn edge(sector: Int, band: Int, sector_count: Int) -> F64 {
  within = F64(band - band_count / 2) / (F64(band_count) + sector_gap)
  (F64(sector) + within) / F64(sector_count)
}

fn arc(from: F64, to: F64, radius: F64) -> Text {
  " L {point(from, radius)} A {radius} {radius} 0 0 1 {point(to, radius)}"
}

fn point(turns: F64, radius: F64) -> Text {
  "{(radius * (tau * turns).sin()).to_fixed(1)} {(-radius * (tau * turns).cos()).to_fixed(1)}"
}
