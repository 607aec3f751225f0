// How evenly each district's shells are spread.
import ./districts { District }
import ./grid { Cell }
import ./shells { Shells }

// `curve` is the Lorenz curve: its item k is the share of the shells that the poorest k percent
// hold. `gini` is twice the area between that curve and the diagonal, so it's 0 when all are equal
// and nearly 1 when one person has everything. `richest_cell` is the first, row by row, of the
// people who have `richest`.
pub data Standing {
  key district: District,
  people: Int,
  shells: Int,
  broke: Int,
  richest: Shells,
  richest_cell: Cell,
  gini: F64,
  curve: List<F64>,
}

pub data Census { round: Size, standings: List<Standing> }

pub fn Census.of(shells: [Shells], homes: [District], round: Size) -> Census {
  Census { round, standings: standings(shells, homes) }
}

// It leaves out the districts where nobody lives.
fn standings(shells: [Shells], homes: [District]) -> List<Standing> {
  var fortunes = List.filled(districts.district_count, List<Shells>())
  var leaders: [Cell?; districts.district_count] = [none; districts.district_count]
  for cell, home in homes {
    fortunes[Int(home)].push(shells[cell])
    if leaders[Int(home)] is some(leader) and shells[leader] >= shells[cell] { continue }
    leaders[Int(home)] = cell
  }

  District.all.filter_map(
    district => standing_of(district, fortunes[Int(district)].sorted(), try leaders[Int(district)])
  )
}

fn standing_of(district: District, poorest_first: [Shells], richest_cell: Cell) -> Standing? {
  richest = try poorest_first.last()
  people = poorest_first.size

  // Item k is what the poorest k people hold together.
  var held: List<Int> = [0]
  for k, shells in poorest_first { held.push(held[k] + shells) }

  // Where nobody has anything, everyone is equal.
  shells = held[people]
  is_bare = shells == 0
  Standing {
    district,
    people,
    shells,
    broke: poorest_first.partition_point(fortune => fortune == 0),
    richest,
    richest_cell,
    gini: if is_bare { 0.0 } else { 1.0 - F64(2 * held.sum() - shells) / F64(people * shells) },
    curve: List.filled_by(101, k => if is_bare {
      F64(k) / 100.0
    } else {
      share_of_poorest(held, k)
    }),
  }
}

// A percentage may end partway through a person, who then counts in part.
fn share_of_poorest(held: [Int], percent: Int) -> F64 {
  people = held.size - 1
  (whole, part) = (people * percent / 100, people * percent % 100)
  hundredths = held[whole] * (100 - part) + held[min(whole + 1, people)] * part
  F64(hundredths) / F64(held[people] * 100)
}

pub fn Standing.share_of_richest_percent(self) -> F64 { 1.0 - @curve[99] }
