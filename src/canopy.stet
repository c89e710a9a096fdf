// The roof of the forest, and the gaps that let light down to the floor.
import bytes { Bytes }
import random { Rng }
import ./grid { Spot, nest }

// Storms keep at least this many spots open.
const open_spots = 70

pub type Canopy { pub readonly gaps: Set<Spot> }
  claim not @gaps.has(nest)

pub Canopy is Bytes

pub fn Canopy.with_gaps(spots: [Spot]) -> Canopy {
  var canopy = Canopy { gaps: Set() }
  for spot in spots { canopy.open(spot) }
  canopy
}

pub fn Canopy.is_gap(self, spot: Spot) -> Bool { @gaps.has(spot) }

// The nest's own tree never falls.
pub fn Canopy.open(edit self, spot: Spot) {
  if spot != nest { @gaps.add(spot) }
}

pub fn Canopy.close(edit self, spot: Spot) { @gaps.swap_remove(spot) }

// No light gets through leaves. In a gap, it's the number of open spots among the nine around and
// including this one, so the middle of a wide gap is the brightest.
pub fn Canopy.light(self, spot: Spot) -> Size {
  claim (result > 0) == @gaps.has(spot)

  if not @is_gap(spot) { return 0 }
  @gaps.count(gap => (gap.x - spot.x).abs() <= 1 and (gap.y - spot.y).abs() <= 1)
}

// Gaps close from their edges, so only their bright middles last.
pub fn Canopy.regrow(edit self) { @gaps = @gaps.filter(gap => @light(gap) >= 7) }

// Tears new gaps, but leaves the spots in `spared` as they are.
pub fn Canopy.storm(edit self, spared: [Spot], edit rng: Rng) {
  var centers = grid.all_spots()
  rng.shuffle(edit centers)
  for center in centers {
    if @gaps.size >= open_spots { return }
    for spot in grid.all_spots() {
      is_hit = match center.hops_to(spot) {
        0..=1 => true
        2 => rng.chance(0.55)
        else => false
      }

      if is_hit and not spared.has(spot) { @open(spot) }
    }
  }
}
