// How many strands a rope needs. A load is in kilograms: the weight that would pull as hard.

pub const kilograms_per_strand = 25

// Every rope carries at least its own weight, and loads are rounded up, so none is zero.
pub type Load = Int where it >= 1

// A rope's load, with the smallest whole number of strands that carries it.
pub type Rating { pub readonly load: Load, pub readonly strands: Int }
  claim @strands * kilograms_per_strand >= @load
  claim (@strands - 1) * kilograms_per_strand < @load

// Rates a rope for the hardest pull that it has to bear.
pub fn Rating.new(kilograms: F64) -> Rating {
  require 0.0 <= kilograms <= 1e9

  // The pull is rounded up to the next kilogram, so rounding never leaves a rope too weak.
  claim F64(result.strands * kilograms_per_strand) >= kilograms
  claim F64(result.load) == max(1.0, kilograms.ceil())

  load = kilograms.ceil().to_int_clamped(1, 1_000_000_000)
  Rating { load, strands: load.ceil_div(kilograms_per_strand) }
}

expect Rating(0.0).strands == 1
expect Rating(25.0).strands == 1
expect Rating(25.01) == Rating { load: 26, strands: 2 }
expect Rating(310.0).strands == 13
