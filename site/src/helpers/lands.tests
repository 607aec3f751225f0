// Lands that are made up for a test.
import ../rules/grid { Cell }
import ../rules/land { Land }

// The cell that's this far from the middle of the land.
pub fn near_middle(across: Int, down: Int) -> Cell { (125 + down) * 400 + 200 + across }

// Azure is a row of people, which runs east from the middle of an open field.
pub fn azure_row(members: Int) -> Land {
  var land = Land()
  for across in 0..members { land.homes[near_middle(across, 0)] = :azure }
  land
}
