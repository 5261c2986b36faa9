// What a lid looks like from above.
import ./cutter
import ./lids { Lid }
import ./outlines { spokes, wheel }

pub table Glaze | title: Str | color: Literal {
  copper        | "Copper"   | "#e58f5c"
  cobalt        | "Cobalt"   | "#78a6f0"
  straw         | "Straw"    | "#e6cd72"
  plum          | "Plum"     | "#cb8fdc"
  moss          | "Moss"     | "#a0c46a"
  chalk         | "Chalk"    | "#d9d5d0"
}

claim Glaze.all.size >= cutter.most_needed + cutter.most_spares

pub fn glaze_of(id: Int) -> Glaze { Glaze.all[id] }

// A lid around the origin, turned clockwise by `clicks` sectors, in the current color.
pub view Wheel(lid: Lid, clicks: Int) {
  <g class="wheel" style.rotate="{clicks * 360 / lid.sectors.size}deg">
    <path class="disc" d={wheel(lid)}/>
    <path class="spokes" d={spokes(lid.sectors.size)}/>
    <circle class="hub" r="34"/>
    <circle class="hole" r="9"/>
    <circle class="hole" cy="-22" r="4"/>
  </g>
}
