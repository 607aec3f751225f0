// Who pays how much of a gift. The parts are as equal as the givers' means allow.
must only panic explicitly

import ./purses { Shells }

pub type GiftSize = Shells where it >= 1

// The gifts that the class can choose from.
pub const sizes: List<GiftSize> = [100, 1_000, 10_000]

// `means` is the most that each person could give. Whoever can't afford an equal part gives all of
// that, and the others make up the rest. The odd shells are paid by givers who are evenly spaced
// among those, and `draw` decides which. It's none if all of them together have too little.
pub fn split(gift: GiftSize, means: [Shells], draw: u32) -> List<Shells>? {
  top = try largest_part(gift, means)
  able = means.count(most => most >= top)
  left_over = gift - raised(means, top - 1)

  // Each who's able adds `left_over` to this, and pays an odd shell whenever it reaches `able`.
  var carry = Int(draw) % able, parts = List<Shells>()
  for most in means {
    if most < top {
      parts.push(most)
      continue
    }

    carry += left_over
    odd_shell = if carry >= able { 1 } else { 0 }
    carry -= odd_shell * able
    parts.push(Shells(top - 1 + odd_shell))
  }

  parts
}

// The least that everyone could be asked for, and still raise the gift.
fn largest_part(gift: GiftSize, means: [Shells]) -> Int? {
  var too_little = 0, enough = Int(Shells.max_value())
  if raised(means, enough) < gift { return none }
  while enough - too_little > 1 {
    middle = (too_little + enough) / 2
    if raised(means, middle) < gift { too_little = middle } else { enough = middle }
  }

  enough
}

// What would be raised by asking everyone for this part, or for all they have if that's less.
fn raised(means: [Shells], part: Int) -> Int { means.sum(most => min(Int(most), part)) }
