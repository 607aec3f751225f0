// The bar along the top, which chooses the lesson and runs the clock.
import icons { Icon }
import widgets/dialog
import ./rules/lessons { Lesson }
import ./pace { Pace }
import ./playing
import ./world

pub view Header(on.help) {
  <header>
    <h1>"A Field of Fair Bets"</h1>
    <Lessons/>
    <Playback/>
    <Tally/>
    <button
      class="icon ghost"
      aria-label="How it works"
      data-tip="How it works"
      on.click={on.help()}
    >
      <Icon name={icons.circle_question_mark}/>
    </button>
  </header>
}

// A reset can't be undone, so it asks first.
action ask_to_reset() {
  skip if running

  detail = "All that's been drawn or chosen in this lesson will be lost."
  is_sure =
    await dialog.confirm("Reset the land?", detail: detail, accept: "Reset", is_destructive: true)
  if is_sure { playing.reset_lesson() }
}

view Lessons() {
  <div class="row lessons">
    <select aria-label="Lesson" value={world.lesson} on.change={playing.open_lesson(value)}>
      for lesson in Lesson.all {
        <option value={lesson.name}>{lesson.title}</option>
      }
    </select>
    <button
      class="icon ghost"
      aria-label="Reset the land"
      data-tip="Put this lesson's land back as it first was"
      disabled={not world.is_land_changed}
      on.click={ask_to_reset()}
    >
      <Icon name={icons.trash_2}/>
    </button>
  </div>
}

view Playback() {
  live action_label = if playing.is_paused { "Play" } else { "Pause" }

  <div class="row playback">
    <button
      class="icon primary"
      aria-label={@action_label}
      data-tip={@action_label}
      data-tip-keys="P"
      on.click={playing.toggle_pause()}
    >
      <Icon name={if playing.is_paused { icons.play } else { icons.pause }}/>
    </button>
    <button
      class="icon ghost"
      aria-label="Play one round"
      data-tip="Play one round"
      data-tip-keys="N"
      on.click={playing.step()}
    >
      <Icon name={icons.step_forward}/>
    </button>
    <div class="segmented" role="group" aria-label="Pace">
      for pace in Pace.all {
        <button aria-pressed={playing.pace == pace} on.click={playing.set_pace(pace)}>
          {pace.label}
        </button>
      }
    </div>
    <button
      class="ghost"
      data-tip="Give everyone 100 shells again, and keep the land as it is"
      on.click={playing.start_over()}
    >
      <Icon name={icons.rotate_ccw}/>
      "Start equal"
    </button>
  </div>
}

// The shells are counted afresh in each census, so the class can watch the total hold still.
view Tally() {
  live shells = world.census.standings.sum(standing => standing.shells)

  <p class="tally">
    <span>"Round " <strong>{world.census.round.with_commas()}</strong></span>
    <span><strong>{@shells.with_commas()}</strong> " shells"</span>
  </p>
}
