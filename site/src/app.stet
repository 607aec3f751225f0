// The page: the land, with its controls around it and the census beside it.
import site
import ./report { Report }
import ./stage { Stage }
import ./world

const config = site.Config { wasm: ["site/src/engine"] }

view Page() {
  <div class="page dark">
    <header>
      <h1>"A Field of Fair Bets"</h1>
      <Tally/>
    </header>
    <main><Stage/></main>
    <Report/>
  </div>
}

// The shells are counted afresh in each census, so the class can watch the total hold still.
view Tally() {
  <p class="tally">
    <span>"Round " <strong>{world.census.round.with_commas()}</strong></span>
    <span>
      <strong>{world.census.standings.sum(standing => standing.shells).with_commas()}</strong>
      " shells"
    </span>
  </p>
}
