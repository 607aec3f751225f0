// A land in the form that's saved, which is small enough for a browser to keep one for each lesson.
must only panic explicitly

import json { Json }
import ./customs { Custom }
import ./districts { District, district_count }
import ./grid { Cell, population }
import ./land { Land, Reach }
import ./walls { Barrier, Walls }

// Each cell is one byte, which counts its district in nines, its east side in threes and its south
// side in ones.
pub data Sketch {
  cells: List<u8>,
  customs: [Custom; district_count],
  reach: Reach,
  are_gates_open: Bool,
} where cells.size == population and cells.all(code => code < district_count * 9)

pub Sketch is Json

pub fn Sketch.of(land: Land) -> Sketch {
  // Whatever is saved comes back just as it was.
  claim result.land() == land

  Sketch {
    cells: List.filled_by(population, cell => code_of(cell, land)),
    customs: land.customs,
    reach: land.reach,
    are_gates_open: land.walls.are_gates_open,
  }
}

fn code_of(cell: Cell, land: Land) -> u8 {
  u8(Int(land.homes[cell]) * 9 + Int(land.walls.east[cell]) * 3 + Int(land.walls.south[cell]))
}

pub fn Sketch.land(self) -> Land {
  Land {
    homes: @cells.map(code => District.all[code / 9]),
    customs: @customs,
    walls: Walls {
      east: @cells.map(code => Barrier.all[code / 3 % 3]),
      south: @cells.map(code => Barrier.all[code % 3]),
      are_gates_open: @are_gates_open,
    },
    reach: @reach,
  }
}
