// What each tool does to the land as it's dragged.
import shading { Vec2 }
import ./rules/districts { District }
import ./rules/grid { Stroke }
import ./rules/land { Land }

pub table Tool | label: Str | shortcut: Str | hint: Str {
  paint        | "Paint"    | "b"           | "Drag to paint the chosen district"
  fill         | "Fill"     | "f"           | "Click to paint as far as the nearest walls and borders"
  wall         | "Wall"     | "w"           | "Drag to build a wall, which no bet can cross"
  gate         | "Gate"     | "g"           | "Click on a wall to make a gate"
  erase        | "Erase"    | "e"           | "Drag to pull down walls and gates"
  move         | "Move"     | "m"           | "Drag to move the land, and scroll or pinch to zoom"
  follow       | "Follow"   | "o"           | "Click on a neighbor to follow them"
}

// Sizes on the screen stay the same as the camera zooms in, so that it allows finer work.
pub data Hand { tool: Tool = :paint, district: District = :jade, brush_pixels: Int = 40 }

// The radius of what the tool touches, in pixels.
pub fn Hand.radius(self) -> F32 {
  match @tool {
    :paint => F32(@brush_pixels)
    :gate | :erase => 14
    :fill | :wall | :move | :follow => 0
  }
}

// Fill works only at a press. To the other tools, a press is a drag of no length.
pub fn Hand.press(self, edit land: Land, place: Vec2, pixels_per_cell: F32) {
  if @tool == :fill and grid.cell_under(place) is some(cell) { land.fill(cell, @district) }
  @drag(edit land, place, place, pixels_per_cell)
}

pub fn Hand.drag(self, edit land: Land, from: Vec2, to: Vec2, pixels_per_cell: F32) {
  // Each tool changes only what it's for, however far it's dragged.
  claim if @tool != :paint { land.homes == old land.homes }
  claim if @tool is not :wall | :gate | :erase { land.walls == old land.walls }
  claim land.customs == old land.customs and land.reach == old land.reach

  // Even the smallest stroke has to cover the cell that it's in.
  stroke = Stroke { from, to, radius: max(@radius() / pixels_per_cell, 0.71) }
  match @tool {
    :paint => land.paint(stroke, @district)
    :wall => land.walls.build(grid.first_corner(from, to), grid.first_corner(to, from))
    :gate => land.walls.replace(stroke, :gate)
    :erase => land.walls.replace(stroke, :open)
    :fill | :move | :follow => {}
  }
}
