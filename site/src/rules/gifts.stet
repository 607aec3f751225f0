// Who pays how much of a gift. The parts are as equal as the givers' means allow.
must only panic explicitly

import ./grid { population }
import ./lot { Lot, wins_lot }
import ./shells { Shells }

pub type GiftSize = Shells where it >= 1

// The gifts that the class can choose from.
pub const sizes: List<GiftSize> = [100, 1_000, 10_000]

// `means` is the most that each person could give. Whoever can't afford an equal part gives all of
// that, and the others make up the rest. The odd shells fall among those by the lot of this `draw`.
// It's none if all of them together have too little.
pub fn split(gift: GiftSize, means: [Shells], draw: u32) -> List<Shells>? {
  proved require means.size <= population
  claim (result is none) == (means.sum() < gift)
  claim if result is some(parts) {
    parts.size == means.size and parts.sum() == gift and every k, part in parts { part <= means[k] }
  }

  // Nobody pays more than one shell over anyone who has something left.
  claim if result is some(parts) {
    every k, part in parts {
      part == means[k] or every other in parts { other <= part + 1 }
    }
  }

  // The odd shells fall by the same lot as a pot's.
  claim if result is some(parts) and largest_part(gift, means) is some(top) {
    every k, part in parts {
      if means[k] >= top {
        part == top - 1 + Int(pays_odd_shell(k, gift, means, top, draw))
      }
    }
  }

  top = try largest_part(gift, means)
  able = means.count(most => most >= top)
  proof one_more_each(means, top)
  var lot = Lot(draw, gift - collect(means, top - 1), able), parts = List<Shells>()
  for k, most in means {
    invariant parts.size == k and lot.served == means[..k].count(held => held >= top)
    invariant parts.sum() == raised(means[..k], top - 1) + lot.dealt
    invariant every j, part in parts {
      part
        == if means[j] < top {
          means[j]
        } else {
          top - 1 + Int(pays_odd_shell(j, gift, means, top, draw))
        }
    }

    parts.push(if most < top { most } else { Shells(top - 1 + lot.deal()) })
  }

  parts
}

spec fn pays_odd_shell(k: Int, gift: GiftSize, means: [Shells], top: Int, draw: u32) -> Bool {
  require 0 <= k < means.size

  rank = means[..k].count(most => most >= top)
  able = max(means.count(most => most >= top), 1)
  wins_lot(draw, rank, gift - raised(means, top - 1), able)
}

// The least that everyone could be asked for, and still raise the gift.
fn largest_part(gift: GiftSize, means: [Shells]) -> Int? {
  proved require means.size <= population
  claim (result is none) == (means.sum() < gift)
  claim if result is some(top) {
    top >= 1 and raised(means, top - 1) < gift <= raised(means, top)
  }

  var too_little = 0, enough = Int(Shells.max_value())
  if collect(means, enough) < gift { return none }
  while enough - too_little > 1 {
    // The answer stays between the two.
    invariant 0 <= too_little < enough and raised(means, too_little) < gift <= raised(means, enough)

    middle = (too_little + enough) / 2
    if collect(means, middle) < gift { too_little = middle } else { enough = middle }
  }

  enough
}

// What would be raised by asking everyone for this part, or for all they have if that's less.
spec fn raised(means: [Shells], part: Int) -> Int { means.sum(most => min(Int(most), part)) }

fn collect(means: [Shells], part: Size) -> Int {
  proved require means.size <= population
  claim result == raised(means, part)

  means.sum(most => min(Int(most), part))
}

// Asking for one shell more raises one more from each who has that many.
proof fn one_more_each(means: [Shells], part: Size) {
  claim raised(means, part) == raised(means, part - 1) + means.count(most => most >= part)

  if means.size > 0 { one_more_each(means[..means.size - 1], part) }
}
