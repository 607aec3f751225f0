// The table that says how often the poorer partner has won.
import fields
import extra/data_table
import ./rules/districts { District }
import ./rules/tallies { Tallies }
import ./wording
import ./world

type Place = district(District) | whole_land

fn Place.label(self) -> Str {
  match self {
    :district(district) => district.label
    :whole_land => "Whole land"
  }
}

data TallyRow { place: Place, tosses: Int, won_by_poorer: Int }

TallyRow is fields.Fields

// Every district has a row, even if nobody lives there now, so that the rows add up.
fn rows_of(tallies: Tallies) -> List<TallyRow> {
  rows = District.all.map(district => {
    tally = tallies[Int(district)]
    TallyRow {
      place: :district(district),
      tosses: tally.tosses,
      won_by_poorer: tally.won_by_poorer,
    }
  })

  whole = TallyRow {
    place: :whole_land,
    tosses: rows.sum(row => row.tosses),
    won_by_poorer: rows.sum(row => row.won_by_poorer),
  }

  rows + [whole]
}

pub view Fairness() {
  live columns = [
    data_table.column("place", "District", sortable: false, width: 86),
    data_table.column("tosses", "Unequal tosses", sortable: false, width: 134, numeric: true),
    data_table.column(
      "won_by_poorer",
      "The poorer won",
      sortable: false,
      width: 110,
      numeric: true,
    ),
  ]
  live table = data_table.table(
    rows_of(world.audit.tallies),
    row => row.place.label(),
    @columns,
    is_paged: false,
  )

  <section>
    <h2>
      "Were the tosses fair?"
      <small class="muted">" Between richer and poorer, since round 0"</small>
    </h2>
    <data_table.Table table={@table} label="Were the tosses fair?" cards={false} class="fairness">
      view cell(row, field) {
        match field {
          "place" => <PlaceName place={row.place}/>
          "tosses" => "{row.tosses.with_commas()}"
          else => "{wording.share_won(row.won_by_poorer, row.tosses)}"
        }
      }
    </data_table.Table>
  </section>
}

view PlaceName(place: Place) {
  match place {
    :district(district) => <strong class="district-{district.name}">{place.label()}</strong>
    :whole_land => <strong>{place.label()}</strong>
  }
}
