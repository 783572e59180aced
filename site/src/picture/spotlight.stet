// While a feeding ground is lit, the birds and chicks of every other ground are dimmed.
import shading { Rgba, rgba }
import ../life/grounds { GroundNumber }
import ../life/habitat { Habitat }
import ../rules/pigment { Holder }
import ../rules/tally { Rank }
import ./figures { Pose }
import ./lens { Lens }

// From afar a dimmed bird all but sinks into the water. Close by it's solid, so it can be watched.
const far_dusk = rgba(0.06, 0.07, 0.09, 0.4)
const near_dusk = rgba(0.13, 0.15, 0.19, 1)

// A new ground or an undo may retire one, and so change any bird's ground between its turns. With
// the count of `retirements` in it, a spotlight that hasn't changed still dims the same birds.
pub type Spotlight = off | on(rank: Rank, retirements: Int)

pub fn Spotlight.new(lit: GroundNumber?, habitat: Habitat) -> Spotlight {
  number = lit else return :off
  grounds = habitat.grounds
  :on(grounds.rank_of(number), grounds.founded - grounds.flags.size)
}

pub fn Spotlight.dims(self, holder: Holder, habitat: Habitat) -> Bool {
  self is :on(rank, _) and habitat.ledger.origins.ground_of(holder) != rank
}

// Shed feathers fade too, since from afar a drift of them would pass for a part of the lit flock.
pub fn Spotlight.feather_opacity(self) -> F32 {
  if self is :off { 1 } else { 0.12 }
}

pub fn shine_on(color: Rgba, pose: Pose, lens: Lens) -> Rgba {
  if pose.is_dimmed { color * far_dusk.mix(near_dusk, lens.detail()) } else { color }
}
