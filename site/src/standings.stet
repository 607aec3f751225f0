// The table of districts, which says how evenly each one's shells are spread.
import fields
import extra/data_table
import ./rules/census { Standing }
import ./rules/districts { District }
import ./following
import ./wording
import ./world

// The table reads a row by its fields' names, so each column has a field of its own.
data StandingRow {
  district: District,
  custom: Text,
  people: Int,
  shells: Int,
  gini: F64,
  broke: F64,
  top: F64,
  richest: Int,
  richest_cell: Int,
}

StandingRow is fields.Fields

fn row_of(standing: Standing, custom: Text) -> StandingRow {
  StandingRow {
    district: standing.district,
    custom,
    people: standing.people,
    shells: standing.shells,
    gini: standing.gini,
    broke: F64(standing.broke) / F64(standing.people),
    top: standing.share_of_richest_percent(),
    richest: standing.richest,
    richest_cell: standing.richest_cell,
  }
}

pub view Standings() {
  live columns = [
    data_table.column("district", "District", sortable: false, width: 118),
    data_table.column("gini", "Gini", sortable: false, width: 48, numeric: true),
    data_table.column("broke", "Broke", sortable: false, width: 58, numeric: true),
    data_table.column("top", "Top 1%", sortable: false, width: 64, numeric: true),
    data_table.column("richest", "Richest", sortable: false, width: 70, numeric: true),
  ]
  live rows = world.census.standings.map(
    standing => row_of(standing, wording.name_of(world.land.custom_of(standing.district)))
  )
  live table = data_table.table(@rows, row => row.district.name, @columns, is_paged: false)

  <data_table.Table
    table={@table}
    label="Districts"
    empty="Counting…"
    cards={false}
    class="standings"
  >
    view cell(row, field) {
      match field {
        "district" => <Name row={row}/>
        "gini" => "{wording.gini(row.gini)}"
        "broke" => "{wording.percent(row.broke)}"
        "top" => "{wording.percent(row.top)}"
        else => <Richest row={row}/>
      }
    }
  </data_table.Table>
}

view Name(row: StandingRow) {
  <span
    class="name district-{row.district.name}"
    tabindex="0"
    data-tip="{row.shells.with_noun("shell", "shells")} among {row.people.with_noun("neighbor", "neighbors")}"
  >
    <strong>{row.district.label}</strong>
    " "
    <small>{row.custom}</small>
  </span>
}

view Richest(row: StandingRow) {
  <button
    class="link"
    aria-label="Follow the richest in {row.district.label}, who has {row.richest.with_commas()}"
    data-tip="Follow this neighbor"
    on.click={following.follow_richest(row.richest_cell)}
  >
    "{row.richest.with_commas()}"
  </button>
}
