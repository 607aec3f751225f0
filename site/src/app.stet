// The page: the land, with its controls around it and the census beside it.
import site
import widgets/shortcuts { Command }
import widgets/tooltips
import ./header { Header }
import ./report { Report }
import ./stage { Stage }
import ./world

const config = site.Config { wasm: ["site/src/engine"] }

type Order = pause | step

const commands: List<Command<Order>> = [
  Command { id: :pause, label: "Pause or play", keys: "p" },
  Command { id: :step, label: "Play one round", keys: "n" },
]

fn obey(order: Order) {
  match order {
    :pause => world.toggle_pause()
    :step => world.step()
  }
}

view Page() {
  var listener = shortcuts.Listener()

  <div class="page dark" on.keydown={if @listener.press(event, commands) is some(order) { obey(order) }}>
    <Header/>
    <main>
      <p class="question">{world.lesson.question}</p>
      <Stage/>
    </main>
    <Report/>
    <tooltips.Tooltips/>
  </div>
}
