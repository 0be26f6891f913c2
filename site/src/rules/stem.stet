// A stem of the vine, which is a chain of short segments that starts at a coil.
import ./spot { Spot }

pub const longest_segment = 90
pub const segment_price = 4

// `coil` is the one that the stem sprang from. `cut_at` is the place in `path` where it was first
// cut through. It's `is_coiled` once its far end has wound round a host.
pub type Stem {
  pub readonly coil: Size,
  pub readonly path: List<Spot>,
  pub cut_at: Size? = none,
  pub is_coiled: Bool = false,
} where path.size >= 1
  // A stem has no gaps, so every inch of it has been paid for.
  claim every k in 1..@path.size { @path[k].is_within(longest_segment, @path[k - 1]) }

pub fn Stem.new(coil: Size, start: Spot) -> Stem { Stem { coil, path: [start] } }

pub fn Stem.lengthen(edit self, to: Spot) {
  require to.is_within(longest_segment, @end())

  @path.push(to)
}

pub fn Stem.end(self) -> Spot { @path[@path.size - 1] }

pub fn Stem.is_whole(self) -> Bool { @cut_at is none }

// The sap that has been spent on it.
pub fn Stem.cost(self) -> Int { (@path.size - 1) * segment_price }
