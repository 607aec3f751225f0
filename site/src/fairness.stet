// The table that says how often the poorer partner has won.
import fields
import extra/data_table
import ./rules/districts { District }
import ./rules/tallies { Tallies }
import ./wording
import ./world

// `place` is a district's name, or else it stands for the whole land.
data Line { place: Text, tosses: Int, won_by_poorer: Int }

Line is fields.Fields

// Every district has a line, even if nobody lives there now, so that the lines add up.
fn lines_of(tallies: Tallies) -> List<Line> {
  lines = District.all.map(district => {
    tally = tallies[Int(district)]
    Line { place: district.name, tosses: tally.tosses, won_by_poorer: tally.won_by_poorer }
  })

  whole = Line {
    place: "whole",
    tosses: lines.sum(line => line.tosses),
    won_by_poorer: lines.sum(line => line.won_by_poorer),
  }

  lines + [whole]
}

pub view Fairness() {
  live columns = [
    data_table.column("place", "District", sortable: false, width: 86),
    data_table.column("tosses", "Unequal tosses", sortable: false, width: 134, numeric: true),
    data_table.column(
      "won_by_poorer",
      "The poorer won",
      sortable: false,
      width: 110,
      numeric: true,
    ),
  ]
  live table =
    data_table.table(lines_of(world.audit.tallies), line => line.place, @columns, is_paged: false)

  <section>
    <h2>
      "Were the tosses fair?"
      <small class="muted">" Between richer and poorer, since round 0"</small>
    </h2>
    <data_table.Table table={@table} label="Were the tosses fair?" cards={false} class="fairness">
      view cell(line, field) {
        match field {
          "place" => <Place line={line}/>
          "tosses" => "{line.tosses.with_commas()}"
          else => "{wording.share_won(line.won_by_poorer, line.tosses)}"
        }
      }
    </data_table.Table>
  </section>
}

view Place(line: Line) {
  if District.from_name(line.place) is some(district) {
    <strong class="district-{district.name}">{district.label}</strong>
  } else {
    <strong>"Whole land"</strong>
  }
}
