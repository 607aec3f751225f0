// A lettered pin on the land for each person who's followed. It's the same size at every zoom.
import shading { Vec2 }
import ./following
import ./rules/grid
import ./landmarks
import ./viewport

const pin_pixels: F32 = 27
const head_radius: F32 = 10

// Where the heads go, for pins that are stuck in these points. A pin stands upright, unless it has
// to lean to keep its letter on the canvas and clear of the others. It's left upright if it can't.
fn heads_of(points: [Vec2], canvas_size: Vec2) -> List<Vec2> {
  var heads = List<Vec2>()
  for point in points {
    choices = landmarks.compass.sorted_by(way => way.y).map(way => point + way * pin_pixels)
    in_sight = choices.filter(head => is_in_sight(head, canvas_size, head_radius))
    clear =
      in_sight.first_where(head => heads.all(other => (head - other).length() >= head_radius * 2))
    heads.push(clear else in_sight.first() else choices[0])
  }

  heads
}

fn is_in_sight(point: Vec2, canvas_size: Vec2, margin: F32) -> Bool {
  margin <= point.x <= canvas_size.x - margin and margin <= point.y <= canvas_size.y - margin
}

pub view Pins() {
  people = following.party.people()
  points = people.map(person => viewport.camera.point_of(grid.center_of(person.cell)))
  heads = heads_of(points, viewport.camera.canvas_size)

  <svg class="pins" aria-hidden="true">
    for k, person in people {
      (point, head) = (points[k], heads[k])
      <g
        class="pin letter-{person.letter.name}"
        class.shown={following.shown?.letter == person.letter}
      >
        <line x1={point.x} y1={point.y} x2={head.x} y2={head.y}/>
        <circle class="point" cx={point.x} cy={point.y} r="2.5"/>
        <circle class="head" cx={head.x} cy={head.y} r={head_radius}/>
        <text x={head.x} y={head.y + 4} text-anchor="middle">{person.letter.label}</text>
      </g>
    }
  </svg>
}
