test "a gift that divides evenly costs each giver the same, however rich" {
  expect split(100, [250, 0, 90], each(0, 1, 7)) == [50, 0, 50]
}

test "whoever can't afford their part gives all they have, and the others make up the rest" {
  expect split(100, [500, 10, 0, 28, 40], 0) == [31, 10, 0, 28, 31]
}

test "a gift may take the givers' last shell, and is refused if it needs one more" {
  expect split(100, [99, 0, 1], 0) == [99, 0, 1]
  expect split(100, [98, 0, 1], 0) is none
  expect split(100, [0, 0], 0) is none and split(100, [], 0) is none
}

test "the odd shells fall equally often on each giver who has one to spare" {
  outcomes = List.filled_by(3, draw => split(100, [100, 24, 26, 0, 9_000], u32(draw)))
  expect outcomes == [[25, 24, 25, 0, 26], [25, 24, 26, 0, 25], [26, 24, 25, 0, 25]]
}

test "a small gift from a great many is one shell each from a few, who are spread among them" {
  parts = split(100, List.filled(99_999, 100), each(0, 54_321, u32.max_value()))
    else panic("they have enough")
  expect parts.all(part => part <= 1)
  for tenth in parts.chunks(10_000) { expect 9 <= tenth.sum() <= 11 }
}

// A plain model. A hat goes round, and takes a shell from each who has one, until it's full.
fn passed_round(gift: Int, means: [Shells]) -> List<Shells>? {
  var parts = List.filled(means.size, Shells(0)), wanted = gift
  while wanted > 0 {
    if parts == means { return none }
    for k, most in means {
      if wanted == 0 or parts[k] == most { continue }
      parts[k] += 1
      wanted -= 1
    }
  }

  parts
}

test "the parts are those of a hat that's passed round, but for who pays the odd shells" (
  purses: List<u8>,
  size: u8,
  draw: u32,
) {
  (gift, means) = (GiftSize(Int(size) * each(1, 9) + 1), purses.map(shells => Shells(shells)))
  parts = split(gift, means, draw)
  expect parts?.sorted() == passed_round(gift, means)?.sorted()
  for k, part in parts else [] { expect part <= means[k] }
}
