// The page: the land, with its controls around it and the census beside it.
import site
import widgets/dialog
import widgets/shortcuts { Command }
import widgets/toasts
import widgets/tooltips
import ./rules/districts { District }
import ./drawing
import ./header { Header }
import ./help { Help }
import ./playing
import ./pointing
import ./presses
import ./report { Report }
import ./stage { Stage }
import ./steering
import ./toolbar { Toolbar }
import ./tools { Tool }
import ./world

const config = site.Config { wasm: ["site/src/engine"] }

type Order = help | pause | step | undo | redo | pick_up(Tool) | choose(District)

const commands: List<Command<Order>> = [
  Command { id: Order.help, label: "How it works", keys: "?" },
  Command { id: Order.pause, label: "Pause or play", keys: "p" },
  Command { id: Order.step, label: "Play one round", keys: "n" },
  Command { id: Order.undo, label: "Undo the last stroke", keys: "mod+z" },
  Command { id: Order.redo, label: "Redo a stroke", keys: "mod+shift+z" },
]
  + Tool.all.map(tool => Command {
    id: Order.pick_up(tool),
    label: tool.label,
    keys: tool.shortcut,
  })
  + District.all.map(district => Command {
    id: Order.choose(district),
    label: district.label,
    keys: "{Int(district) + 1}",
  })

var shows_help = false

fn obey(order: Order) {
  match order {
    :help => @shows_help = true
    :pause => playing.toggle_pause()
    :step => playing.step()
    :undo => drawing.undo_stroke()
    :redo => drawing.redo_stroke()
    :pick_up(tool) => drawing.pick_up(tool)
    :choose(district) => drawing.choose(district)
  }
}

view Page() {
  var listener = shortcuts.Listener()

  <div
    class="page dark"
    on.mount={presses.listen()}
    on.pointerdown={pointing.press_anywhere(event)}
    on.keydown={
      // The only fields that count as text are lists, where a letter would pick another choice.
      if @listener.press(KeyEvent { ..event, in_text_field: false }, commands) is some(order) {
        obey(order)
      } else {
        steering.move_view(event)
      }
    }
  >
    <Header on.help={obey(:help)}/>
    <main>
      <p class="question">{world.lesson.question}</p>
      <Stage/>
      <Toolbar/>
    </main>
    <Report/>
    if @shows_help {
      <Help on.close={@shows_help = false}><shortcuts.Sheet commands={commands}/></Help>
    }
    <dialog.ConfirmDialog/>
    <toasts.ToastList/>
    <tooltips.Tooltips/>
  </div>
}
