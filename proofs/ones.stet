// Facts about the bits of a mask, for the loops that visit and count them.

// How many of the mask's bits below bit n are set.
pub spec fn ones_below(mask: u64, n: Int) -> Int {
  opaque

  require 0 <= n <= 64
  claim 0 <= result <= mask.count_ones()
  claim if n == 0 { result == 0 }

  if n == 64 { mask.count_ones() } else { (mask & ((u64(1) << n) - 1)).count_ones() }
}

pub proof fn count_next(mask: u64, n: Int) {
  require 0 <= n < 64
  claim ones_below(mask, n + 1) == ones_below(mask, n) + Int(has_bit(mask, n))
}

pub proof fn count_grows(mask: u64, m: Int, n: Int) {
  require 0 <= m <= n <= 64
  decreases n
  claim ones_below(mask, m) <= ones_below(mask, n)
  claim if m < n and has_bit(mask, m) { ones_below(mask, m) < ones_below(mask, n) }
  claim if every k in m..n { not has_bit(mask, k) } { ones_below(mask, m) == ones_below(mask, n) }

  if m < n {
    count_grows(mask, m, n - 1)
    count_next(mask, n - 1)
  }
}

// Shifting bit k to the top leaves just the bits up to and including it.
pub proof fn count_by_shift(mask: u64, k: Int) {
  require 0 <= k < 64
  claim (mask <<% (63 - k)).count_ones() == ones_below(mask, k + 1)
}

// One pass of a loop that visits the set bits, from the lowest up.
pub proof fn lowest_bit(bits: u64) {
  require bits != 0
  claim has_bit(bits, bits.trailing_zeros())
  claim every k in 0..bits.trailing_zeros() { not has_bit(bits, k) }
  claim every k in 0..64 {
    has_bit(bits & (bits - 1), k) == (has_bit(bits, k) and k != bits.trailing_zeros())
  }
}

// A loop that has `bits` left of `all` takes the lowest, and so has done one more.
pub proof fn take_lowest(all: u64, bits: u64) {
  require bits != 0, bits & ~all == 0
  claim has_bit(bits, bits.trailing_zeros()) and has_bit(all, bits.trailing_zeros())
  claim not has_bit(all & ~bits, bits.trailing_zeros())
  claim (bits & (bits - 1)) & ~all == 0
  claim every k in -1..65 {
    has_bit(all & ~(bits & (bits - 1)), k)
      == (has_bit(all & ~bits, k) or k == bits.trailing_zeros())
  }
}
