// The panel beside the land. One side says how evenly each district's shells are spread, and the
// other how the tosses fell, for the people who are followed and for everyone.
import widgets/tabs
import ./cards { Cards }
import ./charts { HistoryChart, LorenzChart }
import ./fairness { Fairness }
import ./following { Side }
import ./fortune_chart { FortuneChart }
import ./history { Period }
import ./standings { Standings }
import ./world

var period = Period.whole_game

pub view Report() {
  <aside>
    <header>
      <tabs.Tabs
        id="sides"
        aria-label="Report"
        items={Side.all}
        selected={following.side}
        on.select={following.turn_to(value)}
      >
        view label(choice) { {choice.label} }
      </tabs.Tabs>
      <button class="small" data-tip="Pick a neighbor by lot" on.click={following.follow_anyone()}>
        "Follow anyone"
      </button>
    </header>
    <tabs.Panel id="sides" class="side-of-report">
      match following.side {
        :districts => <Districts/>
        :people => {
          <Cards/>
          <FortuneChart followed={following.party} shown={following.shown?.letter}/>
          <Fairness/>
        }
      }
    </tabs.Panel>
  </aside>
}

view Districts() {
  <section>
    <h2>"How evenly are the shells spread?"</h2>
    <LorenzChart standings={world.census.standings}/>
  </section>
  <Standings/>
  <GiniOverTime/>
}

view GiniOverTime() {
  <section class="over-time">
    <h2>
      "Gini index" <small class="muted">" 0 is equal, and 1 is one person with everything"</small>
    </h2>
    <tabs.Tabs
      id="periods"
      aria-label="Rounds to show"
      items={Period.all}
      selected={@period}
      on.select={@period = value}
    >
      view label(choice) { {choice.label} }
    </tabs.Tabs>
    <tabs.Panel id="periods"><HistoryChart history={world.history} period={@period}/></tabs.Panel>
  </section>
}
