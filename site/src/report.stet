// The panel beside the land. One side says how evenly each district's shells are spread, and the
// other how the tosses fell, for the people who are followed and for everyone.
import fields
import extra/data_table
import widgets/tabs
import ./rules/census { Standing }
import ./cards { Cards }
import ./charts { HistoryChart, LorenzChart }
import ./rules/districts { District }
import ./fairness { Fairness }
import ./following { Side }
import ./fortune_chart { FortuneChart }
import ./history { Period }
import ./wording
import ./world

data Line {
  district: Text,
  custom: Text,
  people: Int,
  shells: Int,
  gini: F64,
  broke: F64,
  top: F64,
  richest: Int,
  richest_cell: Int,
}

Line is fields.Fields

fn line_of(standing: Standing, custom: Text) -> Line {
  Line {
    district: standing.district.name,
    custom,
    people: standing.people,
    shells: standing.shells,
    gini: standing.gini,
    broke: F64(standing.broke) / F64(standing.people),
    top: standing.share_of_richest_percent(),
    richest: standing.richest,
    richest_cell: standing.richest_cell,
  }
}

var period = Period.whole_game

pub view Report() {
  <aside>
    <header>
      <tabs.Tabs
        id="sides"
        aria-label="Report"
        items={Side.all}
        selected={following.side}
        on.select={following.turn_to(value)}
      >
        view label(choice) { {choice.label} }
      </tabs.Tabs>
      <button class="small" data-tip="Pick a neighbor by lot" on.click={following.follow_anyone()}>
        "Follow anyone"
      </button>
    </header>
    <tabs.Panel id="sides" class="side-of-report">
      match following.side {
        :districts => <Districts/>
        :people => {
          <Cards/>
          <FortuneChart followed={following.party} shown={following.shown?.letter}/>
          <Fairness/>
        }
      }
    </tabs.Panel>
  </aside>
}

view Districts() {
  <section>
    <h2>"How evenly are the shells spread?"</h2>
    <LorenzChart standings={world.census.standings}/>
  </section>
  <Standings/>
  <GiniOverTime/>
}

view GiniOverTime() {
  <section class="over-time">
    <h2>
      "Gini index" <small class="muted">" 0 is equal, and 1 is one person with everything"</small>
    </h2>
    <tabs.Tabs
      id="periods"
      aria-label="Rounds to show"
      items={Period.all}
      selected={@period}
      on.select={@period = value}
    >
      view label(choice) { {choice.label} }
    </tabs.Tabs>
    <tabs.Panel id="periods"><HistoryChart history={world.history} period={@period}/></tabs.Panel>
  </section>
}

view Standings() {
  live columns = [
    data_table.column("district", "District", sortable: false, width: 118),
    data_table.column("gini", "Gini", sortable: false, width: 48, numeric: true),
    data_table.column("broke", "Broke", sortable: false, width: 58, numeric: true),
    data_table.column("top", "Top 1%", sortable: false, width: 64, numeric: true),
    data_table.column("richest", "Richest", sortable: false, width: 70, numeric: true),
  ]
  live lines = world.census.standings.map(
    standing => line_of(standing, wording.name_of(world.land.custom_of(standing.district)))
  )
  live table = data_table.table(@lines, line => line.district, @columns, is_paged: false)

  <data_table.Table
    table={@table}
    label="Districts"
    empty="Counting…"
    cards={false}
    class="standings"
  >
    view cell(line, field) {
      match field {
        "district" => <Name line={line}/>
        "gini" => "{wording.gini(line.gini)}"
        "broke" => "{wording.percent(line.broke)}"
        "top" => "{wording.percent(line.top)}"
        else => <Richest line={line}/>
      }
    }
  </data_table.Table>
}

view Name(line: Line) {
  district = District.from_name(line.district) else return

  <span
    class="name district-{district.name}"
    tabindex="0"
    data-tip="{line.shells.with_noun("shell", "shells")} among {line.people.with_noun("neighbor", "neighbors")}"
  >
    <strong>{district.label}</strong>
    " "
    <small>{line.custom}</small>
  </span>
}

view Richest(line: Line) {
  district = District.from_name(line.district) else return

  <button
    class="link"
    aria-label="Follow the richest in {district.label}, who has {line.richest.with_commas()}"
    data-tip="Follow this neighbor"
    on.click={following.follow_richest(line.richest_cell)}
  >
    "{line.richest.with_commas()}"
  </button>
}
