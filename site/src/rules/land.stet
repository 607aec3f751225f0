// All that the class can change: the districts, their customs and the walls. It holds no shells, so
// no change to it can make or lose one.
must only panic explicitly

import ./customs { Custom }
import ./districts { District, district_count }
import ./grid { Cell, Stroke, population }
import ./walls { Walls }

// How many doors someone will try, in looking for a neighbor who has shells.
pub type Reach = Int where 1 <= it <= 40

pub data Land {
  homes: List<District>,
  customs: [Custom; district_count],
  walls: Walls,
  reach: Reach = 20,
} where homes.size == population

// One district covers everything, and there are no walls.
pub fn Land.new() -> Land {
  Land {
    homes: List.filled(population, :pearl),
    customs: [
      Custom.of(:proportional),
      Custom.of(:all_in),
      Custom.of(:pot),
      Custom.of(:jubilee),
      Custom.of(:fixed),
      Custom { kind: :proportional, amount: 50 },
    ],
    walls: Walls(),
  }
}

pub fn Land.custom_of(self, district: District) -> Custom { @customs[Int(district)] }

pub fn Land.custom_at(self, cell: Cell) -> Custom { @custom_of(@homes[cell]) }

// Whether anyone lives in a district whose jubilee falls due after this round.
pub fn Land.has_jubilee_after(self, round: Size) -> Bool {
  claim result == any home in @homes {
    @customs[Int(home)].kind == :jubilee and round % (@customs[Int(home)].amount * 20) == 0
  }

  District.all.any(district => {
    custom = @custom_of(district)
    custom.kind == :jubilee and custom.dues_after(round) is not none and @homes.has(district)
  })
}

pub fn Land.set_custom(edit self, district: District, custom: Custom) {
  claim every other: District {
    @customs[Int(other)] == if other == district { custom } else { (old @customs)[Int(other)] }
  }

  @customs[Int(district)] = custom
}

pub fn Land.paint(edit self, stroke: Stroke, district: District) {
  for cell in stroke.nearby_cells() {
    if stroke.covers(grid.center_of(cell)) { @homes[cell] = district }
  }
}

// Paints everyone who can be reached from `start` without passing a wall or a gate, or crossing
// into another district.
pub fn Land.fill(edit self, start: Cell, district: District) {
  before = @homes[start]
  if before == district { return }
  fences = Walls { ..@walls, are_gates_open: false }
  var waiting: List<Cell> = [start]
  while waiting.pop() is some(cell) {
    if @homes[cell] != before { continue }
    @homes[cell] = district
    for heading in grid.headings { waiting.push(fences.step(cell, heading) else continue) }
  }
}
