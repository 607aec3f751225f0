// The six districts that the class can paint with. Each is known by its color, and needn't be all
// in one piece.

pub table District | label: Str | color: u32 {
  pearl            | "Pearl"    | 0xeef0f6
  coral            | "Coral"    | 0xff7a6b
  jade             | "Jade"     | 0x52e0a0
  iris             | "Iris"     | 0xb893ff
  amber            | "Amber"    | 0xffc145
  azure            | "Azure"    | 0x55c4ff
}

pub const district_count = 6
