// The chance in one round. It knows nothing of anyone's shells or customs.
must only panic explicitly

import random
import ./districts { district_count }
import ./grid { Cell }

// Each cell's dice come from `seed`. `is_flipped` turns every coin over, so however well or badly
// the seed is mixed, each coin shows heads for exactly half of all the values of Luck.
pub data Luck { seed: u32, is_flipped: Bool }

pub fn Luck.draw(edit rng: random.Rng) -> Luck {
  Luck { seed: u32.wrap(rng.next()), is_flipped: rng.below(2) == 1 }
}

// For each district, the number that decides who gets the odd shells of its pot.
pub type Lots = [u32; district_count]

pub fn draw_lots(edit rng: random.Rng) -> Lots {
  var lots: Lots = [0; district_count]
  for edit lot in lots { lot = u32.wrap(rng.next()) }
  lots
}

// Thirty-one random bits for this cell, which leave out the one that tosses its coin.
pub fn Luck.dice(self, cell: Cell) -> u32 { scramble(@seed, cell) >> 1 }

pub fn Luck.is_heads(self, cell: Cell) -> Bool { (scramble(@seed, cell) & 1 == 1) != @is_flipped }

// The constants are from Chris Wellons's lowbias32 hash.
fn scramble(seed: u32, cell: Cell) -> u32 {
  var bits = seed +% u32(cell) *% 0x9e3779b9
  bits = (bits ^ (bits >> 16)) *% 0x7feb352d
  bits = (bits ^ (bits >> 15)) *% 0x846ca68b
  bits ^ (bits >> 16)
}
