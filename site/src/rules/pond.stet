// The league's teams, and the ponds that they play on. All of it is made up.
import ./lily { Heat }

// Below this many degrees, a guest shivers away one tile for each degree.
pub const comfortable_degrees = 26

// The teams float from left to right in this order.
pub table Team | title: Str           | short_title: Str | color: Literal {
  inter        | "Inter Nymphaea"     | "Inter"          | "#62c3f5"
  dynamo       | "Dynamo Furnace"     | "Dynamo"         | "#ff7a66"
  real         | "Real Victoria"      | "Real"           | "#c4a2ff"
  sporting     | "Sporting Pineapple" | "Sporting"       | "#8fdf72"
  padfield     | "Padfield Wednesday" | "Padfield"       | "#e4e7f2"
}

// `swarm` is how many beetles come, and `low` is the coldest that the air gets. `scent` is how much
// appeal each step of heat adds, and `crossing` is what the first leg of the last flight costs.
// `usual_heats` has the setting that each team plays unless someone backs it. A pond's name here is
// its name in the address.
pub table Pond | title: Str | swarm: Int | low: Int | scent: Int | crossing: Int
    | usual_heats: [Heat; 5] {
  mirror   | "Mirror Lagoon"   | 55 | 23 | 3 | 2 | [4, 10, 7, 8, 2]
  frost    | "Cold Snap Reach" | 33 | 18 | 3 | 2 | [3, 10, 5, 9, 2]
  carnival | "Carnival Oxbow"  | 62 | 25 | 2 | 3 | [4, 8, 5, 7, 0]
  whisper  | "Whisper Creek"   | 27 | 24 | 5 | 1 | [5, 8, 6, 7, 4]
  gale     | "Gale Flats"      | 51 | 22 | 1 | 3 | [3, 7, 5, 6, 2]
}

// A season has one round on each pond, in this order.
pub fn Pond.round(self) -> Int { Int(self) + 1 }
pub fn Pond.is_last(self) -> Bool { @round() == Pond.all.size }

pub fn Pond.degrees_inside(self, heat: Heat) -> Int { @low + heat }

pub fn Pond.shiver_cost(self, heat: Heat) -> Int {
  max(0, comfortable_degrees - @degrees_inside(heat))
}

pub fn Pond.leg_cost(self, leg: Int) -> Int {
  if leg == 0 { @crossing } else { 1 }
}

// The tiles that it takes to reach the white flower at the end of a leg.
pub fn Pond.fare(self, leg: Int) -> Int { @crossing + leg }
