// Places on the land that are worth a caption.
import shading { Vec2, direction }
import ./rules/districts { District }
import ./rules/grid { Cell, Stroke }
import ./rules/shells { Shells }

// `room` is about how many cells it is from `place` to the district's nearest border.
pub data Heart { key district: District, place: Vec2, room: Int }

const spacing = 8
const most_room = 60

// The roomiest place in each district that has room for its name.
pub fn hearts(homes: [District]) -> List<Heart> {
  var candidates = List<Heart>()
  for row in spacing / 2..grid.height by spacing {
    for column in spacing / 2..grid.width by spacing {
      cell = grid.cell_at(column, row)
      candidates.push(Heart {
        district: homes[cell],
        place: grid.center_of(cell),
        room: room_at(cell, homes),
      })
    }
  }

  District.all.filter_map(district => {
    candidates
      .filter(heart => heart.district == district and heart.room > 4)
      .max_by(heart => heart.room)
  })
}

// Eight ways to look, which are an eighth of a turn apart.
pub const compass: List<Vec2> = List.filled_by(8, k => direction(F32(k) * 0.7854))

fn room_at(cell: Cell, homes: [District]) -> Int {
  for room in 4..most_room by 4 {
    for way in compass {
      seen = grid.cell_under(grid.center_of(cell) + way * F32(room)) else return room
      if homes[seen] != homes[cell] { return room }
    }
  }

  most_room
}

// Whoever has the most shells among those within `radius` of a place, or in the cell at that place.
pub fn richest_near(place: Vec2, radius: F32, shells: [Shells]) -> Cell? {
  var richest = try grid.cell_under(place)
  around = Stroke.dab(place, radius)
  for cell in around.nearby_cells() {
    if shells[cell] > shells[richest] and around.covers(grid.center_of(cell)) { richest = cell }
  }

  richest
}
